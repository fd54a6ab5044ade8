// Everything that's worked out from a plan.
import /site/src/rules/plan { Plan }
import ./stage { Stage }

pub view Results(plan: Plan) {
  <div class="overview">
    <Stage plan={plan}/>
  </div>
}
