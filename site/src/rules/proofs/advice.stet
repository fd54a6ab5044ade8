part of advice

// A host has a new partner in each round, until the cycle is over.
proof fn a_host_meets_one_a_round(rotation: Rotation, host: Dancer, rounds: Size) {
  require rotation.circle.has(host), host.role == rotation.circle.hosts()
  claim partners_met(rotation, host, rounds) == min(rounds, cycle_length(rotation))

  if rounds == 0 { return }
  last = rounds - 1
  a_host_meets_one_a_round(rotation, host, last)
  movers = rotation.circle.dancers(host.role.other())
  partner = rotation.mover_at(rotation.spot_of(host, last), last)
  if last < cycle_length(rotation) {
    prove every round in 0..last { rotation.partner_of(host, round) != partner } by {
      cycle.no_couple_repeats_in_a_cycle(rotation, host, round, last)
    }
  } else {
    cycle.later_rounds_repeat(rotation, host, last - cycle_length(rotation), last)
  }

  count_differs_at(
    movers,
    partner.index,
    other => rotation.circle.has(host) and meet_within(rotation, host, other, rounds),
    other => rotation.circle.has(host) and meet_within(rotation, host, other, last),
  )
}
