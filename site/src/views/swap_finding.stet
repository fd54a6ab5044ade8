// Whether anyone swapping roles would help.
import /site/src/rules/advice { Swap, helpful_swaps }
import /site/src/rules/circle { Circle }
import /site/src/rules/cycle { cycle_length }
import /site/src/rules/rotation { Rotation }
import ./finding { Finding }
import ./words { people, places, rounds }

pub view SwapFinding(rotation: Rotation, on.choose: Rotation) {
  swaps = helpful_swaps(rotation)

  if swaps.is_empty() {
    <Finding id="swap-finding" tone={:good} title="Swapping roles wouldn't help">
      <p>{why_not(rotation.circle)}</p>
    </Finding>
  } else {
    <Finding id="swap-finding" tone={:caution} title="Swapping roles would help">
      <ul>
        for swap in swaps key swap.count {
          <li>
            <p><b>"If {request(rotation.circle, swap)},"</b> " {outcome(rotation, swap)}"</p>
            <button
              class="small"
              aria-label="Try it: {request(rotation.circle, swap)}"
              on.click={on.choose(swap.rotation)}
            >
              "Try it"
            </button>
          </li>
        }
      </ul>
    </Finding>
  }
}

fn why_not(circle: Circle) -> Text {
  if circle.waiting_count() == 0 {
    "The roles are even, so nobody waits. A swap would leave two people without a partner."
  } else {
    "With an odd number of dancers one always waits, whichever roles they take."
  }
}

fn request(circle: Circle, swap: Swap) -> Text {
  verb = if circle.hosts() == :leader { "lead" } else { "follow" }
  "{people(swap.count, circle.movers())} {verb}{if swap.count == 1 { "s" } else { "" }}"
}

fn outcome(now: Rotation, swap: Swap) -> Text {
  (before, after) = (now.circle.waiting_count(), swap.rotation.circle.waiting_count())
  step = swap.rotation.step
  who = if step == now.step { "Everyone" } else { "Switch to moving {places(step)}, and everyone" }
  "the waiting spots drop from {before} to {after}."
    + " {who} meets in {rounds(cycle_length(swap.rotation))}."
}
