// Forming a new circle, once someone has joined or left.
import ./advice { is_nearest_complete, untangled }
import ./cycle { is_complete }
import ./dancers { Dancer, Headcount, Role, follower, leader, max_headcount }
import ./lineup { Lineup }
import ./roster { Roster }
import ./rotation { Rotation, Step }
import ./tally { Tally, meet_in, partners_in, tally_of, waits_in }
import ./timing { RoundCount, max_rounds }

part proofs/new_circle

// What a choice of the mover at the top is judged by. The last two are over the whole practice.
spec data Outcome { sit_out_twice: Int, stay_together: Int, most_waits: Int, couples: Int }

// For a circle that follows the `past` rounds, and lasts for the rest of the practice. Each couple
// has one leader, so couples are counted by their leaders.
spec fn outcome(past: [Lineup], first: Lineup, rounds_left: RoundCount) -> Outcome {
  require past.size > 0

  last = past[past.size - 1]
  practice = past + first.onward(rounds_left)
  everyone = first.roster.everyone()
  Outcome {
    sit_out_twice: everyone.count(it => last.part_of(it) is :waits and first.part_of(it) is :waits),
    stay_together: first.roster.dancers(:leader)
      .count(it => first.part_of(it) is :dances(_) and first.part_of(it) == last.part_of(it)),
    most_waits: everyone.map(dancer => waits_in(practice, dancer)).max() else 0,
    couples: range_list(0, max_headcount).sum(index => partners_in(practice, leader(index))),
  }
}

spec fn is_better(a: Outcome, b: Outcome) -> Bool {
  if a.sit_out_twice != b.sit_out_twice { return a.sit_out_twice < b.sit_out_twice }
  if a.stay_together != b.stay_together { return a.stay_together < b.stay_together }
  if a.most_waits != b.most_waits { return a.most_waits < b.most_waits }
  a.couples > b.couples
}

// Any other mover at the top would do worse, or just as well with a higher number.
pub spec fn has_best_top(past: [Lineup], first: Lineup, rounds_left: RoundCount) -> Bool {
  require past.size > 0

  size = first.roster.circle().size()
  first.top < size and is_best_below(size, past, first, rounds_left)
}

spec fn is_best_below(
  limit: Headcount,
  past: [Lineup],
  first: Lineup,
  rounds_left: RoundCount,
) -> Bool {
  require past.size > 0

  own = outcome(past, first, rounds_left)
  every top in 0..limit {
    other = outcome(past, Lineup { ..first, top }, rounds_left)
    is_better(own, other) or own == other and first.top <= top
  }
}

// An Outcome as the code works it out.
data Score { sit_out_twice: Int, stay_together: Int, most_waits: Int, couples: Size }

spec fn Score.outcome(self) -> Outcome {
  Score { sit_out_twice, stay_together, most_waits, couples } = self
  Outcome { sit_out_twice, stay_together, most_waits, couples }
}

fn Score.beats(self, other: Score) -> Bool {
  (@sit_out_twice, @stay_together, @most_waits, other.couples)
    < (other.sit_out_twice, other.stay_together, other.most_waits, @couples)
}

// A tally of some rounds for every number.
type Tallies { rounds: RoundCount, leaders: List<Tally>, followers: List<Tally> }
  claim @leaders.size == max_headcount and @followers.size == max_headcount

fn Tallies.new(lineups: [Lineup]) -> Tallies {
  claim result.are_of(lineups)

  Tallies {
    rounds: lineups.size,
    leaders: List.filled_by(max_headcount, index => tally_of(lineups, leader(index))),
    followers: List.filled_by(max_headcount, index => tally_of(lineups, follower(index))),
  }
}

fn Tallies.get(self, dancer: Dancer) -> read Tally {
  require 0 <= dancer.index < max_headcount

  if dancer.role == :leader { @leaders[dancer.index] } else { @followers[dancer.index] }
}

// What lies `ahead` of a seat is the same whoever fills it, so the rounds are only added up once,
// and not for each mover who might be at the top.
fn score_of(past: [Lineup], first: Lineup, so_far: Tallies, ahead: Tallies) -> Score {
  require past.size > 0
  proved require so_far.are_of(past) and ahead.are_of(by_seats(first).onward(ahead.rounds))
  claim result.outcome() == outcome(past, first, ahead.rounds)

  proof the_tallies_give_the_waits(past, first, ahead.rounds, so_far, ahead)
  proof the_tallies_give_the_couples(past, first, ahead.rounds, so_far, ahead)
  last = past[past.size - 1]
  everyone = first.roster.everyone()
  Score {
    sit_out_twice: everyone.count(it => last.part_of(it) is :waits and first.part_of(it) is :waits),
    stay_together: first.roster.dancers(:leader)
      .count(it => last.part_of(it) is :dances(partner) and first.part_of(it) == :dances(partner)),
    most_waits: count_most_waits(first, so_far, ahead),
    couples: count_couples(first, so_far, ahead),
  }
}

fn count_most_waits(first: Lineup, so_far: Tallies, ahead: Tallies) -> Int {
  waits = first.roster.everyone().map(dancer => {
    seat = first.seat_of(dancer) else panic("everyone in the room has a seat")
    so_far.get(dancer).waits + ahead.get(seat).waits
  })

  waits.max() else panic("the room is never empty")
}

fn count_couples(first: Lineup, so_far: Tallies, ahead: Tallies) -> Size {
  claim result == couples_tallied(first, so_far, ahead, max_headcount)

  seats = List.filled_by(max_headcount, index => first.seat_of(follower(index)))
  var count: Size = 0
  for index in 0..max_headcount {
    invariant count == couples_tallied(first, so_far, ahead, index)

    spec before = count
    has_met = so_far.get(leader(index)).has_met
    own_seat = first.seat_of(leader(index))
    for other, other_seat in seats {
      invariant count == before + partners_tallied(first, so_far, ahead, index, other)

      will_meet = own_seat is some(a) and other_seat is some(b) and ahead.get(a).has_met[b.index]
      if has_met[other] or will_meet { count += 1 }
    }
  }

  count
}

// The first round of the circle that follows the `past` rounds. The step that's `wanted` is the
// teacher's pick, or else the planned one.
pub fn new_circle(past: [Lineup], roster: Roster, wanted: Step, rounds_left: RoundCount) -> Lineup {
  require 0 < past.size <= max_rounds
  claim never panics
  claim result.roster == roster and result.turns == 0
  claim is_complete(result.rotation()) and is_nearest_complete(result.rotation(), wanted)
  claim has_best_top(past, result, rounds_left)

  rotation = untangled(Rotation { circle: roster.circle(), step: wanted })
  (so_far, ahead) = (Tallies(past), Tallies(Lineup(rotation).onward(rounds_left)))
  var best = Lineup { roster, step: rotation.step }
  var best_score = score_of(past, best, so_far, ahead)
  for top in 1..rotation.circle.size() {
    invariant best == Lineup { roster, step: rotation.step, top: best.top } and best.top < top
    invariant best_score.outcome() == outcome(past, best, rounds_left)
    invariant is_best_below(top, past, best, rounds_left)

    score = score_of(past, Lineup { ..best, top }, so_far, ahead)
    if score.beats(best_score) { (best.top, best_score) = (top, score) }
  }

  best
}
