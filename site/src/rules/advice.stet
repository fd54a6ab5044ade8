// What a teacher could change: the step, or who dances which role.
import ./cards { card_of }
import ./circle { Circle }
import ./cycle { cycle_length, is_complete, loop_count, meet_within }
import ./dancers { Dancer, Headcount }
import ./rotation { Rotation, Step }

part proofs/advice

// How many different partners a dancer has in the first rounds.
spec fn partners_met(rotation: Rotation, dancer: Dancer, rounds: Size) -> Int {
  rotation.circle.dancers(dancer.role.other())
    .count(other => rotation.circle.has(dancer) and meet_within(rotation, dancer, other, rounds))
}

// How many different couples dance in the first rounds. None repeats until the cycle is over.
pub fn pairs_met(rotation: Rotation, rounds: Size) -> Int {
  claim never panics

  // Each couple has one host, so this counts each once.
  spec hosts = rotation.circle.dancers(rotation.circle.hosts())
  claim result == hosts.sum(host => partners_met(rotation, host, rounds))

  // Everyone has met once the cycle of a complete step is over, and no sooner.
  claim if rotation.circle.couples() > 0 {
    (result == pairs_possible(rotation.circle))
      == (is_complete(rotation) and rounds >= cycle_length(rotation))
  }

  prove every host in hosts {
    partners_met(rotation, host, rounds) == min(rounds, cycle_length(rotation))
  } by {
    a_host_meets_one_a_round(rotation, host, rounds)
  }

  min(rounds, cycle_length(rotation)) * rotation.circle.couples()
}

pub fn pairs_possible(circle: Circle) -> Int {
  claim never panics

  circle.leaders * circle.followers
}

// The most rounds in a row that anyone waits with a complete step. All the movers walk the same
// path, so one will do, and two cycles catch a wait that runs from one cycle into the next.
pub fn longest_wait(rotation: Rotation) -> Int {
  claim never panics

  mover = Dancer { role: rotation.circle.movers(), index: 0 }
  card_of(rotation, mover, 2 * cycle_length(rotation)).longest_wait()
}

// A `wanted` step that's complete is kept. Otherwise no other complete step of less than a lap is
// nearer to what's left of it without its whole laps, or as near and shorter.
pub spec fn is_nearest_complete(rotation: Rotation, wanted: Step) -> Bool {
  if is_complete(Rotation { ..rotation, step: wanted }) { return rotation.step == wanted }
  lap = rotation.circle.size()
  is_complete(rotation) and rotation.step < lap and every step: Step {
    if step < lap and step != rotation.step and is_complete(Rotation { ..rotation, step }) {
      is_preferred(rotation.step, step, wanted % lap)
    }
  }
}

spec fn is_preferred(step: Int, other: Int, wanted: Int) -> Bool {
  (near, far) = ((step - wanted).abs(), (other - wanted).abs())
  near < far or near == far and step < other
}

// The same circle with the nearest step that makes one loop, once any whole laps are taken off. Of
// two as near, it takes the shorter.
pub fn untangled(rotation: Rotation) -> Rotation {
  claim never panics
  claim result.circle == rotation.circle
  claim is_complete(result) == (rotation.circle.couples() > 0)
  claim if is_complete(result) { is_nearest_complete(result, rotation.step) }

  // Even in a class that lacks a role, nobody is told to walk past their own spot, unless the
  // teacher chose that.
  claim result.step == rotation.step or result.step < rotation.circle.size()

  if loop_count(rotation) == 1 { return rotation }
  wanted = rotation.step % rotation.circle.size()
  var best = Rotation { ..rotation, step: 1 }
  for step in 2..rotation.circle.size() {
    invariant best.circle == rotation.circle and loop_count(best) == 1 and best.step < step
    invariant every earlier in 1..step {
      if earlier != best.step and loop_count(Rotation { ..rotation, step: earlier }) == 1 {
        is_preferred(best.step, earlier, wanted)
      }
    }

    other = Rotation { ..rotation, step }
    is_nearer = (step - wanted).abs() < (best.step - wanted).abs()
    if is_nearer and loop_count(other) == 1 { best = other }
  }

  best
}

// How many movers should take the other role so that the fewest people wait. Each who does frees a
// waiting spot and fills another.
pub fn swaps_to_balance(circle: Circle) -> Headcount {
  claim (result == 0) == every other: Circle {
    if total(other) == total(circle) { other.waiting_count() >= circle.waiting_count() }
  }

  claim every other: Circle {
    if total(other) == total(circle) {
      other.waiting_count() >= circle.waiting_count() - 2 * result
    }
  }

  count = circle.waiting_count() / 2
  prove total(swapped(circle, count)) == total(circle)
  count
}

pub spec fn total(circle: Circle) -> Int { circle.leaders + circle.followers }

// The circle once some of its movers have taken the other role.
pub fn swapped(circle: Circle, count: Headcount) -> Circle {
  require 2 * count <= circle.waiting_count()
  claim total(result) == total(circle)
  claim result.waiting_count() == circle.waiting_count() - 2 * count
  claim result.headcount(circle.movers()) == circle.size() - count

  new_leaders = if circle.movers() == :follower { count } else { -count }
  Circle { leaders: circle.leaders + new_leaders, followers: circle.followers - new_leaders }
}

// A smaller circle can turn a good step into a trap, so a swap comes with a step that suits it.
pub data Swap { count: Headcount, rotation: Rotation }

// The swaps worth asking for: one volunteer, two, and as many as it takes to balance the class.
pub fn helpful_swaps(rotation: Rotation) -> List<Swap> {
  claim never panics
  claim result.is_empty() == (rotation.circle.waiting_count() < 2)
  claim result.is_empty() == (swaps_to_balance(rotation.circle) == 0)
  claim every swap in result {
    is_complete(swap.rotation)
      and total(swap.rotation.circle) == total(rotation.circle)
      and swap.rotation.circle.waiting_count() < rotation.circle.waiting_count()
  }

  claim every swap in result { is_nearest_complete(swap.rotation, rotation.step) }

  // It asks for just as many volunteers as change roles, and they come from the larger one.
  claim every swap in result {
    swap.rotation.circle.headcount(rotation.circle.movers()) == rotation.circle.size() - swap.count
  }

  // The last leaves nobody waiting, or one person if the class is odd.
  claim if result.last() is some(swap) { swap.rotation.circle.waiting_count() < 2 }

  most = swaps_to_balance(rotation.circle)
  var swaps = List<Swap>()
  for count in 1..=most {
    if count > 2 and count < most { continue }
    circle = swapped(rotation.circle, count)
    swaps.push(Swap { count, rotation: untangled(Rotation { ..rotation, circle }) })
  }

  swaps
}

// An even class has no waiting to cut, but one swap widens its circle, which may undo a trap.
pub fn swap_would_only_untangle(rotation: Rotation) -> Bool {
  claim never panics
  spec circle = rotation.circle
  claim result
    == (circle.leaders == circle.followers and not is_complete(rotation) and any other: Circle {
      (other.leaders - circle.leaders).abs() == 1
        and total(other) == total(circle)
        and is_complete(Rotation { ..rotation, circle: other })
    })

  size = rotation.circle.size()
  if rotation.circle.waiting_count() > 0 or is_complete(rotation) { return false }
  followers = Headcount.of(size + 1) else return false
  is_complete(Rotation { ..rotation, circle: Circle { leaders: size - 1, followers } })
}
