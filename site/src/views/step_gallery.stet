// Every step that the circle allows, each drawn as the pattern it makes.
import /site/src/rules/advice { longest_wait }
import /site/src/rules/cycle { is_complete, loop_count }
import /site/src/rules/rotation { Rotation }
import ./paths { Paths }
import ./words { places }

fn verdict(rotation: Rotation) -> Text {
  if is_complete(rotation) { "complete" } else { "{loop_count(rotation)} loops" }
}

pub view StepGallery(rotation: Rotation, on.choose: Rotation) {
  <section class="chapter" id="steps">
    <hgroup>
      <h2>"Every step, side by side"</h2>
      <p>
        "A step is complete when it draws one unbroken line through all {rotation.circle.size()} spots."
      </p>
    </hgroup>
    <div class="gallery">
      for step in 1..rotation.circle.size() {
        option = Rotation { ..rotation, step }
        <Tile rotation={option} aria-pressed={step == rotation.step} on.click={on.choose(option)}/>
      }
    </div>
  </section>
}

view Tile(rotation: Rotation, ...button) {
  <button class="plain tile" class.trapped={not is_complete(rotation)} ...>
    <svg viewBox="-50 -50 100 100" aria-hidden="true">
      <Paths rotation={rotation} radius={47.0}/>
    </svg>
    <b>{places(rotation.step)}</b>
    " "
    <span class="verdict">{verdict(rotation)}</span>
    if is_complete(rotation) and longest_wait(rotation) > 1 {
      " "
      <small>"{longest_wait(rotation)} waits in a row"</small>
    }
  </button>
}
