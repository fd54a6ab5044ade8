// Whether the step lets everyone meet, and if it doesn't, why not.
import /site/src/rules/advice { longest_wait, pairs_met, pairs_possible, untangled }
import /site/src/rules/cycle { Loop, cycle_length, is_complete, loop_count, loops }
import /site/src/rules/rotation { Rotation }
import ./finding { Finding }
import ./paths { loop_hue }
import ./words { places, roll_call, rounds, times }

const most_loops_listed = 4

pub view StepFinding(rotation: Rotation, on.choose: Rotation) {
  if is_complete(rotation) {
    <Finding id="step-finding" tone={:good} title="Complete: every leader meets every follower">
      <p>"{reach(rotation)} {fair_share(rotation)}"</p>
      <ShorterWaits rotation={rotation} on.choose={on.choose(value)}/>
    </Finding>
  } else if rotation.circle.couples() == 0 {
    <Finding id="step-finding" tone={:trouble} title="Nobody has a partner">
      <p>"There are no {rotation.circle.hosts().plural}, so every spot is a waiting spot."</p>
    </Finding>
  } else {
    <Finding
      id="step-finding"
      tone={:trouble}
      title="Trapped in {loop_count(rotation)} small loops"
    >
      <p>"{why_trapped(rotation)} {cost_of_trap(rotation)}"</p>
      <LoopList loops={loops(rotation)}/>
      <div class="row">
        <button class="primary small" on.click={on.choose(untangled(rotation))}>
          "Move {places(untangled(rotation).step)} instead"
        </button>
      </div>
    </Finding>
  }
}

fn reach(rotation: Rotation) -> Text {
  circle = rotation.circle
  if circle.size() == 1 { return "There's only one couple, so nobody has to move." }
  "Moving {places(rotation.step)} takes each {circle.movers().name} to all {circle.size()} spots"
    + " in {rounds(cycle_length(rotation))}."
}

fn fair_share(rotation: Rotation) -> Text {
  circle = rotation.circle
  if circle.waiting_count() == 0 { return "Nobody ever waits." }
  "Over that cycle every {circle.movers().name} waits {times(circle.waiting_count())},"
    + " and no {circle.hosts().name} waits."
}

fn why_trapped(rotation: Rotation) -> Text {
  (size, step, mover) = (rotation.circle.size(), rotation.step, rotation.circle.movers().name)
  if cycle_length(rotation) == 1 {
    return "Moving {places(step)} round {size} spots puts each {mover} back where they started."
  }

  "{step} and {size} both divide by {loop_count(rotation)}, so moving {places(step)} round"
    + " {size} spots takes each {mover} to just {cycle_length(rotation)} of them."
}

fn cost_of_trap(rotation: Rotation) -> Text {
  "However long you go on, you get only {pairs_met(rotation, cycle_length(rotation))} of the"
    + " {pairs_possible(rotation.circle)} possible couples."
}

view LoopList(loops: [Loop]) {
  stranded =
    loops.filter(it => it.hosts.is_empty()).flat_map(it => it.movers).sorted_by(it => it.index)
  listed = if loops.size > most_loops_listed { most_loops_listed - 1 } else { loops.size }

  <ul class="loops">
    for group in loops[..listed] {
      <li style.--hue={loop_hue(group.index)}>
        <b>{roll_call(group.movers, at_most: 5)}</b>
        if group.hosts.is_empty() {
          ": only waiting spots"
        } else {
          ": only with {roll_call(group.hosts, at_most: 5)}"
        }
      </li>
    }
    if listed < loops.size { <li class="more">"and {loops.size - listed} more loops"</li> }
  </ul>
  if not stranded.is_empty() {
    <p class="danger"><b>"{roll_call(stranded)} would never get a dance."</b></p>
  }
}

// A long step can jump from one waiting spot to the next, where a step of one passes the hosts
// between.
view ShorterWaits(rotation: Rotation, on.choose: Rotation) {
  single = Rotation { ..rotation, step: 1 }
  (longest, shortest) = (longest_wait(rotation), longest_wait(single))

  if shortest < longest {
    <p>
      "But they wait up to {longest} rounds in a row. Moving 1 place would make that {shortest}."
    </p>
    <div class="row">
      <button class="small" on.click={on.choose(single)}>"Move 1 place instead"</button>
    </div>
  }
}
