part of new_circle

spec fn Tallies.are_of(self, lineups: [Lineup]) -> Bool {
  every index in 0..max_headcount {
    @leaders[index].is_of(lineups, leader(index))
      and @followers[index].is_of(lineups, follower(index))
  }
}

spec fn is_tallied(first: Lineup, so_far: Tallies, ahead: Tallies, index: Int, other: Int) -> Bool {
  if not (0 <= index < max_headcount and 0 <= other < max_headcount) { return false }
  so_far.get(leader(index)).has_met.get(other) == true
    or first.seat_of(leader(index)) is some(a)
      and first.seat_of(follower(other)) is some(b)
      and ahead.get(a).has_met.get(b.index) == true
}

// How many of the first followers the tallies give a leader as partners.
spec fn partners_tallied(
  first: Lineup,
  so_far: Tallies,
  ahead: Tallies,
  index: Int,
  followers: Int,
) -> Int {
  range_list(0, followers).count(other => is_tallied(first, so_far, ahead, index, other))
}

spec fn couples_tallied(first: Lineup, so_far: Tallies, ahead: Tallies, leaders: Int) -> Int {
  range_list(0, leaders).sum(index => partners_tallied(first, so_far, ahead, index, max_headcount))
}

// The same circle, with everyone numbered by their seat.
spec fn by_seats(lineup: Lineup) -> Lineup {
  Lineup { ..Lineup(lineup.rotation()), turns: lineup.turns }
}

proof fn a_dancer_does_as_their_seat(lineup: Lineup, dancer: Dancer, other: Dancer) {
  claim (lineup.part_of(dancer) is :waits)
    == (lineup.seat_of(dancer) is some(seat) and by_seats(lineup).part_of(seat) is :waits)
  claim (lineup.part_of(dancer) == :dances(other))
    == (lineup.seat_of(dancer) is some(a)
      and lineup.seat_of(other) is some(b)
      and by_seats(lineup).part_of(a) == :dances(b))

  own_seat = lineup.seat_of(dancer) else return
  prove by_seats(lineup).seat_of(own_seat) == own_seat
  partner = lineup.rotation().partner_of(own_seat, lineup.turns) else return
  prove by_seats(lineup).dancer_in(partner) == partner
  other_seat = lineup.seat_of(other) else return
  prove lineup.dancer_in(other_seat) == other
}

proof fn waits_go_by_the_seat(first: Lineup, rounds: RoundCount, dancer: Dancer, seat: Dancer) {
  require first.seat_of(dancer) == seat
  claim waits_in(first.onward(rounds), dancer) == waits_in(by_seats(first).onward(rounds), seat)

  // Each round adds a wait to both counts, or to neither.
  if rounds > 0 { waits_go_by_the_seat(first, rounds - 1, dancer, seat) }
}

proof fn meetings_go_by_the_seats(
  first: Lineup,
  rounds: RoundCount,
  dancer: Dancer,
  other: Dancer,
) {
  claim meet_in(first.onward(rounds), dancer, other)
    == (first.seat_of(dancer) is some(a)
      and first.seat_of(other) is some(b)
      and meet_in(by_seats(first).onward(rounds), a, b))

  if rounds == 0 { return }
  turns = rounds - 1
  meetings_go_by_the_seats(first, turns, dancer, other)
  last = Lineup { ..first, turns }
  a_dancer_does_as_their_seat(last, dancer, other)
  prove first.onward(rounds) == first.onward(turns) + [last]
  prove by_seats(first).onward(rounds) == by_seats(first).onward(turns) + [by_seats(last)]
}

// A dancer's whole practice is their own past, and then what's ahead of their seat.
proof fn the_tallies_give_the_waits(
  past: [Lineup],
  first: Lineup,
  rounds_left: RoundCount,
  so_far: Tallies,
  ahead: Tallies,
) {
  require past.size > 0, so_far.are_of(past), ahead.are_of(by_seats(first).onward(rounds_left))
  claim count_most_waits(first, so_far, ahead) == outcome(past, first, rounds_left).most_waits

  practice = past + first.onward(rounds_left)
  prove every dancer in first.roster.everyone() {
    first.seat_of(dancer) is some(seat)
      and waits_in(practice, dancer) == so_far.get(dancer).waits + ahead.get(seat).waits
  } by {
    if first.seat_of(dancer) is some(seat) {
      waits_go_by_the_seat(first, rounds_left, dancer, seat)
    }
  }
}

proof fn the_tallies_give_the_couples(
  past: [Lineup],
  first: Lineup,
  rounds_left: RoundCount,
  so_far: Tallies,
  ahead: Tallies,
) {
  require past.size > 0, so_far.are_of(past), ahead.are_of(by_seats(first).onward(rounds_left))
  claim couples_tallied(first, so_far, ahead, max_headcount)
    == outcome(past, first, rounds_left).couples

  practice = past + first.onward(rounds_left)
  prove every index in 0..max_headcount {
    partners_in(practice, leader(index))
      == partners_tallied(first, so_far, ahead, index, max_headcount)
  } by {
    prove every other in 0..max_headcount {
      meet_in(practice, leader(index), follower(other))
        == is_tallied(first, so_far, ahead, index, other)
    } by {
      meetings_go_by_the_seats(first, rounds_left, leader(index), follower(other))
    }
  }

  sum_same(
    range_list(0, max_headcount),
    index => partners_in(practice, leader(index)),
    index => partners_tallied(first, so_far, ahead, index, max_headcount),
  )
}
