// Everything that's worked out from a plan. Any part may propose a better one.
import /site/src/rules/plan { Plan }
import ./stage { Stage }
import ./step_finding { StepFinding }
import ./swap_finding { SwapFinding }
import ./time_finding { TimeFinding }

pub view Results(plan: Plan, on.adopt: Plan) {
  <div class="overview">
    <Stage plan={plan}/>
    <div class="findings">
      <StepFinding rotation={plan.rotation} on.choose={on.adopt(Plan { ..plan, rotation: value })}/>
      <TimeFinding plan={plan} on.choose={on.adopt(Plan { ..plan, timing: value })}/>
      <SwapFinding rotation={plan.rotation} on.choose={on.adopt(Plan { ..plan, rotation: value })}/>
    </div>
  </div>
}
