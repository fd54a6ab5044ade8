// Everything that's worked out from a plan. Any part may propose a better one.
import icons { Icon }
import widgets/dialog
import widgets/toasts
import /site/src/rules/plan { Plan }
import /site/src/rules/rotation { Rotation }
import ./class_timer { ClassTimer }
import ./dance_cards { DanceCards }
import ./meeting_grid { MeetingGrid }
import ./stage { Stage }
import ./step_finding { StepFinding }
import ./step_gallery { StepGallery }
import ./swap_finding { SwapFinding }
import ./time_finding { TimeFinding }

pub view Results(plan: Plan, on.adopt: Plan) {
  var is_timing = false
  live circle = plan.rotation.circle

  fn rotate_by(rotation: Rotation) { on.adopt(Plan { ..plan, rotation }) }

  // The browser's Back can bring another class, which mustn't take this one's place in the timer.
  task end_the_timer {
    restart on plan

    @is_timing = false
  }

  <div class="overview">
    <Stage plan={plan}/>
    <div class="findings">
      <StepFinding rotation={plan.rotation} on.choose={rotate_by(value)}/>
      <TimeFinding plan={plan} on.choose={on.adopt(Plan { ..plan, timing: value })}/>
      <SwapFinding rotation={plan.rotation} is_timing={@is_timing} on.choose={rotate_by(value)}/>
      <button class="primary run" disabled={@circle.couples() == 0} on.click={@is_timing = true}>
        <Icon name={icons.timer}/>"Run the class"
      </button>
    </div>
  </div>
  if @circle.couples() > 0 and @circle.size() > 2 {
    <StepGallery rotation={plan.rotation} on.choose={rotate_by(value)}/>
  }
  if @circle.couples() > 0 { <MeetingGrid plan={plan}/> }
  <DanceCards plan={plan}/>
  if @is_timing { <ClassTimer plan={plan} on.close={@is_timing = false}/> }
  <dialog.ConfirmDialog/>
  <toasts.ToastList/>
}
