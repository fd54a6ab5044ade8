// Whether anyone swapping roles would help.
import widgets/toasts
import /site/src/rules/advice { Swap, helpful_swaps, swap_would_only_untangle }
import /site/src/rules/circle { Circle }
import /site/src/rules/cycle { cycle_length }
import /site/src/rules/rotation { Rotation }
import ./finding { Finding }
import ./words { people, places, rounds }

data Trial { before: Rotation, after: Rotation }

pub view SwapFinding(rotation: Rotation, is_timing: Bool, on.choose: Rotation) {
  var trial: Trial? = none

  // Undo is withdrawn for good once the class is changed again, since it would erase that too,
  // or once the timer is opened, since a toast can be pressed over that.
  task forget_the_trial {
    restart on rotation, is_timing

    if is_timing or @trial?.after != rotation { @trial = none }
  }

  task offer_undo {
    run while @trial?.after == rotation
    restart on @trial

    tried = @trial else return
    circle = tried.after.circle
    notice = "Now {people(circle.leaders, :leader)} and {people(circle.followers, :follower)}."
    if await toasts.show_with_button(notice, "Undo") { await on.choose(tried.before) }
    @trial = none
  }

  fn try_out(swap: Swap) {
    @trial = Trial { before: rotation, after: swap.rotation }
    on.choose(swap.rotation)
  }

  swaps = helpful_swaps(rotation)

  if swap_would_only_untangle(rotation) {
    <Finding id="swap-finding" tone={:caution} title="Change the step, not the roles">
      <p>"One swap would break the loops, but two people would then wait in every round."</p>
    </Finding>
  } else if swaps.is_empty() {
    <Finding id="swap-finding" tone={:good} title="Swapping roles wouldn't help">
      <p>{why_not(rotation.circle)}</p>
    </Finding>
  } else {
    <Finding id="swap-finding" tone={:caution} title="Swapping roles would help">
      <ul>
        for swap in swaps key swap.count {
          <li>
            <p><b>"If {request(rotation.circle, swap)},"</b> " {outcome(rotation, swap)}"</p>
            <button
              class="small"
              aria-label="Try it: {request(rotation.circle, swap)}"
              on.click={try_out(swap)}
            >
              "Try it"
            </button>
          </li>
        }
      </ul>
    </Finding>
  }
}

fn why_not(circle: Circle) -> Text {
  if circle.waiting_count() == 0 {
    "The roles are even, so nobody waits. A swap would leave two people without a partner."
  } else {
    "With an odd number of dancers one always waits, whichever roles they take."
  }
}

fn request(circle: Circle, swap: Swap) -> Text {
  verb = if circle.hosts() == :leader { "lead" } else { "follow" }
  "{people(swap.count, circle.movers())} {verb}{if swap.count == 1 { "s" } else { "" }}"
}

fn outcome(now: Rotation, swap: Swap) -> Text {
  (before, after) = (now.circle.waiting_count(), swap.rotation.circle.waiting_count())
  step = swap.rotation.step
  who = if step == now.step { "Everyone" } else { "Switch to moving {places(step)}, and everyone" }
  "the waiting spots drop from {before} to {after}."
    + " {who} meets in {rounds(cycle_length(swap.rotation))}."
}
