// What happens over a full cycle, which lasts until everyone is back where they began.
//
// If the step and the circle's size share a factor, a mover only ever lands on spots that are a
// multiple of it apart. The movers are then split into that many loops, which never mix.
import ./dancers { Dancer, Headcount, Role, follower, leader }
import ./rotation { Rotation, one_partner_or_one_waiting_spot }

part proofs/cycle

pub fn loop_count(rotation: Rotation) -> Headcount {
  claim result >= 1

  rotation.circle.size().gcd(rotation.step)
}

// In rounds. It's also the number of spots in each loop.
pub fn cycle_length(rotation: Rotation) -> Headcount {
  claim result >= 1

  rotation.circle.size() / loop_count(rotation)
}

// A host belongs to the loop whose movers visit their spot.
pub fn loop_of(rotation: Rotation, dancer: Dancer) -> Int {
  require rotation.circle.has(dancer)

  rotation.spot_of(dancer, 0) % loop_count(rotation)
}

pub spec fn meet_within(rotation: Rotation, a: Dancer, b: Dancer, rounds: Size) -> Bool {
  require rotation.circle.has(a)

  any round in 0..rounds { rotation.partner_of(a, round) == b }
}

pub spec fn everyone_meets(rotation: Rotation) -> Bool {
  every l in 0..rotation.circle.leaders {
    every f in 0..rotation.circle.followers {
      meet_within(rotation, leader(l), follower(f), cycle_length(rotation))
    }
  }
}

// A step is complete if every leader meets every follower over its cycle. In a class that lacks a
// role nobody dances at all, and no step deserves the name.
pub fn is_complete(rotation: Rotation) -> Bool {
  claim never panics
  claim result == (rotation.circle.couples() > 0 and everyone_meets(rotation))

  proof one_loop_is_what_it_takes(rotation)
  rotation.circle.couples() > 0 and loop_count(rotation) == 1
}

// The cycle ends at the first round in which a mover is back at their first spot.
pub proof fn a_cycle_brings_everyone_home(rotation: Rotation, mover: Dancer, round: Size) {
  require rotation.circle.has(mover), mover.role == rotation.circle.movers()
  require 0 < round <= cycle_length(rotation)
  claim (rotation.spot_of(mover, round) == rotation.spot_of(mover, 0))
    == (round == cycle_length(rotation))

  returns_after_a_cycle(rotation, mover.index)
  if round < cycle_length(rotation) { visits_once(rotation, mover.index, 0, round) }
}

// From then on, each dancer's partners and waits come round again in the same order.
pub proof fn later_rounds_repeat(rotation: Rotation, dancer: Dancer, round: Size, later: Size) {
  require rotation.circle.has(dancer), later == round + cycle_length(rotation)
  claim rotation.partner_of(dancer, later) == rotation.partner_of(dancer, round)

  spots_repeat(rotation, dancer, round, later)
  if rotation.partner_of(dancer, round) is some(partner) {
    spots_repeat(rotation, partner, round, later)
  }
}

// Nobody has the same partner twice within a cycle.
pub proof fn no_couple_repeats_in_a_cycle(
  rotation: Rotation,
  dancer: Dancer,
  early: Size,
  late: Size,
) {
  require rotation.circle.has(dancer), early < late < cycle_length(rotation)
  claim if rotation.partner_of(dancer, early) is some(partner) {
    rotation.partner_of(dancer, late) != partner
  }

  partner = rotation.partner_of(dancer, early) else return
  mover = if dancer.role == rotation.circle.movers() { dancer } else { partner }
  visits_once(rotation, mover.index, early, late)
}

// Partners are always of the same loop, however long the class goes on.
pub proof fn loops_never_mix(rotation: Rotation, dancer: Dancer, round: Size) {
  require rotation.circle.has(dancer)
  claim if rotation.partner_of(dancer, round) is some(partner) {
    rotation.circle.has(partner) and loop_of(rotation, partner) == loop_of(rotation, dancer)
  }

  stays_in_loop(rotation, dancer, round)

  // Partners share a spot, and each is still in their own loop.
  if rotation.partner_of(dancer, round) is some(partner) { stays_in_loop(rotation, partner, round) }
}

// With a complete step, a mover is at each spot in just one round of the cycle, which is this.
pub spec fn only_round_at(rotation: Rotation, mover: Dancer, spot: Int) -> Int {
  require is_complete(rotation), rotation.circle.has(mover), mover.role == rotation.circle.movers()
  require 0 <= spot < rotation.circle.size()
  claim 0 <= result < rotation.circle.size()
  claim every round in 0..rotation.circle.size() {
    (rotation.spot_of(mover, round) == spot) == (round == result)
  }

  found = arrival(rotation, mover.index, spot)
  prove every round in 0..rotation.circle.size() {
    if round != found { rotation.spot_of(mover, round) != spot }
  } by {
    visits_once(rotation, mover.index, min(round, found), max(round, found))
  }

  found
}

// Movers and hosts who only ever dance among themselves. A loop may be all waiting spots.
pub data Loop { key index: Int, movers: List<Dancer>, hosts: List<Dancer> }

spec fn members(rotation: Rotation, role: Role, index: Int) -> [Dancer] {
  rotation.circle.dancers(role)
    .filter(dancer => rotation.circle.has(dancer) and loop_of(rotation, dancer) == index)
}

pub fn loops(rotation: Rotation) -> List<Loop> {
  claim never panics
  claim result.size == loop_count(rotation)
  claim every index, group in result {
    group.index == index
      and group.movers == members(rotation, rotation.circle.movers(), index)
      and group.hosts == members(rotation, rotation.circle.hosts(), index)
  }

  circle = rotation.circle
  (movers, hosts) = (circle.dancers(circle.movers()), circle.dancers(circle.hosts()))
  List.filled_by(loop_count(rotation), index => Loop {
    index,
    movers: movers.filter(mover => loop_of(rotation, mover) == index),
    hosts: hosts.filter(host => loop_of(rotation, host) == index),
  })
}

// A mover dances with every host of their loop. So only one whose loop has no hosts never dances.
pub proof fn a_whole_loop_meets(rotation: Rotation, mover: Dancer, host: Dancer) {
  require rotation.circle.has(mover), mover.role == rotation.circle.movers()
  require rotation.circle.has(host), host.role == rotation.circle.hosts()
  require loop_of(rotation, mover) == loop_of(rotation, host)
  claim meet_within(rotation, mover, host, cycle_length(rotation))
  claim meet_within(rotation, host, mover, cycle_length(rotation))

  round = arrival(rotation, mover.index, rotation.circle.home_of(host.index))
  prove rotation.partner_of(mover, round) == host
  one_partner_or_one_waiting_spot(rotation, mover, round)
}
