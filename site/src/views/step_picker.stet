// The step of the circle that's due at the next change, and the others that it could have.
import /site/src/rules/cycle { is_complete }
import /site/src/rules/dancers { max_headcount }
import /site/src/rules/rotation { Rotation, Step }
import ./words { places }

pub view StepPicker(rotation: Rotation, picked: Step?, on.pick: Step) {
  <div class="step-picker">
    <label for="new-step">"New circle's step"</label>
    <select id="new-step" value={rotation.step} on.change={on.pick(value)}>
      for step in 1..=max_headcount {
        is_trap = not is_complete(Rotation { ..rotation, step })

        <option value={step} disabled={is_trap}>
          "{places(step)}{if is_trap { " would trap people in loops" } else { "" }}"
        </option>
      }
    </select>
    <p role="status">
      if picked is some(step) and step != rotation.step {
        "Your pick of {places(step)} would now trap people in loops, so the step is {rotation.step}."
      }
    </p>
  </div>
}
