part of cards

// How often in a cycle a mover waits at a spot below `limit`.
spec fn waits_below(rotation: Rotation, mover: Dancer, limit: Int) -> Int {
  require rotation.circle.has(mover)

  range_list(0, rotation.circle.size()).count(round => is_wait_below(rotation, mover, round, limit))
}

spec fn is_wait_below(rotation: Rotation, mover: Dancer, round: Int, limit: Int) -> Bool {
  require rotation.circle.has(mover)

  0 <= round < rotation.circle.size()
    and rotation.spot_of(mover, round) < limit
    and rotation.partner_of(mover, round) is none
}

// A mover is at each spot in exactly one round, so each waiting spot adds exactly one wait.
proof fn one_wait_for_each_spot(rotation: Rotation, mover: Dancer, limit: Int) {
  require is_complete(rotation), rotation.circle.has(mover), mover.role == rotation.circle.movers()
  require 0 <= limit <= rotation.circle.size()
  claim waits_below(rotation, mover, limit) == limit - rotation.circle.hosts_before(limit)

  if limit == 0 { return }
  spot = limit - 1
  one_wait_for_each_spot(rotation, mover, spot)

  // The new spot adds a host or a wait, and never both.
  is_waiting = rotation.circle.host_at(spot) is none
  prove rotation.circle.hosts_before(limit) - rotation.circle.hosts_before(spot)
    == Int(not is_waiting)
  prove is_wait_below(rotation, mover, cycle.only_round_at(rotation, mover, spot), limit)
    == is_waiting
  count_differs_at(
    range_list(0, rotation.circle.size()),
    cycle.only_round_at(rotation, mover, spot),
    round => is_wait_below(rotation, mover, round, limit),
    round => is_wait_below(rotation, mover, round, spot),
  )
}

proof fn waits_in_a_cycle(rotation: Rotation, dancer: Dancer) {
  require is_complete(rotation), rotation.circle.has(dancer)
  claim card_of(rotation, dancer, cycle_length(rotation)).waits()
    == rotation.circle.headcount(dancer.role) - rotation.circle.couples()

  if dancer.role == rotation.circle.movers() {
    one_wait_for_each_spot(rotation, dancer, rotation.circle.size())
  }
}
