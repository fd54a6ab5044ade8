// Forming a new circle, once someone has joined or left.
import ./advice { is_nearest_complete, untangled }
import ./cycle { is_complete }
import ./dancers { Dancer, Role, follower, leader, max_headcount }
import ./lineup { Lineup }
import ./roster { Roster }
import ./rotation { Rotation, Step }
import ./tally { Tally, meet_in, partners_in, tally_of, waits_in }

// What a choice of the mover at the top is judged by. The last two are over the whole practice.
data Score { sit_out_twice: Int, stay_together: Int, most_waits: Int, couples: Size }

fn Score.beats(self, other: Score) -> Bool {
  claim result == is_ahead(self, other)

  (@sit_out_twice, @stay_together, @most_waits, other.couples)
    < (other.sit_out_twice, other.stay_together, other.most_waits, @couples)
}

spec fn is_ahead(a: Score, b: Score) -> Bool {
  if a.sit_out_twice != b.sit_out_twice { return a.sit_out_twice < b.sit_out_twice }
  if a.stay_together != b.stay_together { return a.stay_together < b.stay_together }
  if a.most_waits != b.most_waits { return a.most_waits < b.most_waits }
  a.couples > b.couples
}

// Whether this is the score of a circle that follows the `past` rounds, and lasts for the rest.
// Each couple has one leader, so couples are counted by their leaders.
spec fn Score.is_of(self, past: [Lineup], first: Lineup, rounds_left: Size) -> Bool {
  require past.size > 0

  last = past[past.size - 1]
  practice = past + first.onward(rounds_left)
  everyone = first.roster.everyone()
  @sit_out_twice == everyone.count(it => last.part_of(it) is :waits and first.part_of(it) is :waits)
    and @stay_together == first.roster.dancers(:leader)
      .count(it => first.part_of(it) is :dances(_) and first.part_of(it) == last.part_of(it))
    and (every dancer in everyone { waits_in(practice, dancer) <= @most_waits })
    and (any dancer in everyone { waits_in(practice, dancer) == @most_waits })
    and @couples == range_list(0, max_headcount).sum(index => partners_in(practice, leader(index)))
}

// A tally for every number.
type Tallies { leaders: List<Tally>, followers: List<Tally> }
  claim @leaders.size == max_headcount and @followers.size == max_headcount

fn Tallies.new(lineups: [Lineup]) -> Tallies {
  Tallies {
    leaders: List.filled_by(max_headcount, index => tally_of(lineups, leader(index))),
    followers: List.filled_by(max_headcount, index => tally_of(lineups, follower(index))),
  }
}

fn Tallies.get(self, dancer: Dancer) -> read Tally {
  require 0 <= dancer.index < max_headcount

  if dancer.role == :leader { @leaders[dancer.index] } else { @followers[dancer.index] }
}

// What lies `ahead` of a seat is the same whoever fills it, so the rounds are only added up once,
// and not for each mover who might be at the top.
fn score_of(last: Lineup, first: Lineup, so_far: Tallies, ahead: Tallies) -> Score {
  everyone = first.roster.everyone()
  Score {
    sit_out_twice: everyone.count(it => last.part_of(it) is :waits and first.part_of(it) is :waits),
    stay_together: first.roster.dancers(:leader)
      .count(it => last.part_of(it) is :dances(partner) and first.part_of(it) == :dances(partner)),
    most_waits: most_waits(first, so_far, ahead),
    couples: couples(first, so_far, ahead),
  }
}

fn most_waits(first: Lineup, so_far: Tallies, ahead: Tallies) -> Int {
  waits = first.roster.everyone().map(dancer => {
    seat = first.seat_of(dancer) else panic("everyone in the room has a seat")
    so_far.get(dancer).waits + ahead.get(seat).waits
  })

  waits.max() else panic("the room is never empty")
}

fn couples(first: Lineup, so_far: Tallies, ahead: Tallies) -> Size {
  seats = List.filled_by(max_headcount, index => first.seat_of(follower(index)))
  var count: Size = 0
  for index in 0..max_headcount {
    has_met = so_far.get(leader(index)).has_met
    own_seat = first.seat_of(leader(index))
    for other, other_seat in seats {
      will_meet = own_seat is some(a) and other_seat is some(b) and ahead.get(a).has_met[b.index]
      if has_met[other] or will_meet { count += 1 }
    }
  }

  count
}

// The first round of the circle that follows the `past` rounds.
pub fn new_circle(past: [Lineup], roster: Roster, planned: Step, rounds_left: Size) -> Lineup {
  require past.size > 0
  claim result.roster == roster and result.turns == 0
  claim is_complete(result.rotation()) and is_nearest_complete(result.rotation(), planned)
  claim has_best_top(past, result, rounds_left)

  rotation = untangled(Rotation { circle: roster.circle(), step: planned })
  last = past[past.size - 1]
  (so_far, ahead) = (Tallies(past), Tallies(Lineup(rotation).onward(rounds_left)))
  var best = Lineup { roster, step: rotation.step }
  var best_score = score_of(last, best, so_far, ahead)
  for top in 1..rotation.circle.size() {
    score = score_of(last, Lineup { ..best, top }, so_far, ahead)
    if score.beats(best_score) { (best.top, best_score) = (top, score) }
  }

  best
}

// No other mover at the top would score better, or as well with a lower number.
pub spec fn has_best_top(past: [Lineup], first: Lineup, rounds_left: Size) -> Bool {
  require past.size > 0

  first.top < first.roster.circle().size() and every top in 0..first.roster.circle().size() {
    every own: Score {
      every other: Score {
        if own.is_of(past, first, rounds_left)
            and other.is_of(past, Lineup { ..first, top }, rounds_left) {
          is_ahead(own, other) or own == other and first.top <= top
        }
      }
    }
  }
}
