part of cycle

spec fn landing(rotation: Rotation, start: Int, round: Int) -> Int {
  (start + round * rotation.step) % rotation.circle.size()
}

// Bézout's identity, by Euclid's algorithm: some sum of multiples of two numbers divides both.
spec fn bezout(a: Int, b: Int) -> (Int, Int) {
  require a > 0, b >= 0
  decreases b
  claim a * result.0 + b * result.1 > 0
  claim a % (a * result.0 + b * result.1) == 0 and b % (a * result.0 + b * result.1) == 0

  if b == 0 { return (1, 0) }
  (x, y) = bezout(b, a % b)
  (y, x - a / b * y)
}

// So some laps and some steps add up to exactly the number of loops.
spec fn laps_and_steps(rotation: Rotation) -> (Int, Int) {
  claim rotation.circle.size() * result.0 + rotation.step * result.1 == loop_count(rotation)

  (size, step, loops) = (rotation.circle.size(), rotation.step, loop_count(rotation))
  (x, y) = bezout(size, step)
  divisor = size * x + step * y
  prove loops % divisor == 0
  prove divisor == loops * (size / loops * x + step / loops * y)
  (x, y)
}

// The round of the cycle in which a mover from `start` is at another spot of the same loop.
spec fn arrival(rotation: Rotation, start: Int, spot: Int) -> Int {
  require start % loop_count(rotation) == spot % loop_count(rotation)
  require 0 <= start < rotation.circle.size(), 0 <= spot < rotation.circle.size()
  claim 0 <= result < cycle_length(rotation) and landing(rotation, start, result) == spot

  (size, step, loops) = (rotation.circle.size(), rotation.step, loop_count(rotation))
  (x, y) = laps_and_steps(rotation)
  apart = spot / loops - start / loops
  prove spot - start == apart * loops
  steps = apart * y
  round = steps.floor_mod(cycle_length(rotation))
  prove cycle_length(rotation) * step == step / loops * size
  laps = -apart * x - steps.floor_div(cycle_length(rotation)) * (step / loops)
  prove start + round * step == laps * size + spot
  proof division_is_unique(start + round * step, size, laps, spot)
  round
}

proof fn returns_after_a_cycle(rotation: Rotation, start: Int) {
  require 0 <= start < rotation.circle.size()
  claim landing(rotation, start, cycle_length(rotation)) == start

  (size, step) = (rotation.circle.size(), rotation.step)
  laps = step / loop_count(rotation)
  prove cycle_length(rotation) * step == laps * size
}

proof fn spots_repeat(rotation: Rotation, dancer: Dancer, round: Size, later: Size) {
  require rotation.circle.has(dancer), later == round + cycle_length(rotation)
  claim rotation.spot_of(dancer, later) == rotation.spot_of(dancer, round)

  (size, step, laps) = (rotation.circle.size(), rotation.step, rotation.step / loop_count(rotation))
  prove cycle_length(rotation) * step == laps * size
  laps_change_nothing(dancer.index + round * step, laps, size)
}

proof fn laps_change_nothing(places: Int, laps: Int, size: Int) {
  require places >= 0, laps >= 0, size > 0
  claim (places + laps * size) % size == places % size
}

// If a mover came back early, a number between zero and the circle's size would be a multiple of
// it.
proof fn visits_once(rotation: Rotation, start: Int, early: Int, late: Int) {
  require start >= 0, 0 <= early < late < cycle_length(rotation)
  claim landing(rotation, start, early) != landing(rotation, start, late)

  if landing(rotation, start, early) != landing(rotation, start, late) { return }
  (size, step, rounds) = (rotation.circle.size(), rotation.step, late - early)
  (x, y) = laps_and_steps(rotation)
  laps = (start + late * step) / size - (start + early * step) / size
  prove rounds * step == laps * size
  prove rounds * loop_count(rotation) == (rounds * x + laps * y) * size
  prove 0 < rounds * loop_count(rotation) < size
}

proof fn stays_in_loop(rotation: Rotation, dancer: Dancer, round: Size) {
  require rotation.circle.has(dancer)
  claim rotation.spot_of(dancer, round) % loop_count(rotation) == loop_of(rotation, dancer)
}

proof fn one_loop_is_what_it_takes(rotation: Rotation) {
  claim if rotation.circle.couples() > 0 { everyone_meets(rotation) == (loop_count(rotation) == 1) }

  circle = rotation.circle
  if circle.couples() == 0 { return }
  if loop_count(rotation) == 1 {
    prove every l in 0..circle.leaders {
      every f in 0..circle.followers {
        meet_within(rotation, leader(l), follower(f), cycle_length(rotation))
      }
    } by {
      if circle.movers() == :leader {
        a_whole_loop_meets(rotation, leader(l), follower(f))
      } else {
        a_whole_loop_meets(rotation, follower(f), leader(l))
      }
    }
  } else {
    // The first host and the second mover are in different loops.
    (a, b) = if circle.movers() == :leader {
      (leader(1), follower(0))
    } else {
      (leader(0), follower(1))
    }

    prove every round in 0..cycle_length(rotation) { rotation.partner_of(a, round) != b } by {
      loops_never_mix(rotation, a, round)
    }

    prove not meet_within(rotation, a, b, cycle_length(rotation))
  }
}
