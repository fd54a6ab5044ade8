// Who's in each round of a class, as dancers arrive, leave and come back.
//
// Entries aren't kept apart from the rounds. One is just a dancer who's in a round and wasn't in
// the one before, or the other way about, so it belongs to the round in which it takes effect.
import ./advice { is_nearest_complete }
import ./circle { Circle }
import ./cycle { is_complete }
import ./dancers { Dancer, Role, max_headcount }
import ./lineup { Lineup, a_turn_moves_the_movers_by_the_step }
import ./new_circle { has_best_top, new_circle }
import ./plan { Plan }
import ./roster { Roster }
import ./rotation { Rotation, Step }
import ./tally { Tally, partners_in, tally_of }
import ./timing { RoundCount, max_rounds }

part attendance/reading, attendance/changing, attendance/entering, attendance/picking

// It has a lineup for every round of the practice, as if no more entries will come. `picks` has the
// steps that the teacher has picked, each under the first round of its circle.
pub type Attendance {
  pub readonly planned_step: Step,
  pub readonly lineups: List<Lineup>,
  pub readonly picks: Map<Int, Step> = Map(),
}
  claim @lineups.size <= max_rounds
  claim every round, lineup in @lineups { lineup.turns <= round }
  claim every round in 1..@lineups.size {
    wanted = @picks.get(round) else @planned_step
    follows(@lineups[..round], @lineups[round], wanted, @lineups.size - round)
  }
  claim every round, _ in @picks { 0 < round < @lineups.size and @lineups[round].turns == 0 }

// The same dancers go on by their step, and any others form a new circle.
spec fn follows(past: [Lineup], next: Lineup, wanted: Step, rounds_left: RoundCount) -> Bool {
  require past.size > 0

  last = past[past.size - 1]
  if next.roster == last.roster {
    return next.step == last.step and next.top == last.top and next.turns == last.turns + 1
  }

  next.turns == 0
    and is_complete(next.rotation())
    and is_nearest_complete(next.rotation(), wanted)
    and has_best_top(past, next, rounds_left)
}

pub fn Attendance.new(plan: Plan) -> Attendance {
  require plan.rotation.circle.couples() > 0
  claim result.planned_step == plan.rotation.step and result.lineups.size == plan.timing.rounds()
  claim result.picks.is_empty()
  claim every turns, lineup in result.lineups {
    lineup == Lineup { ..Lineup(plan.rotation), turns }
  }

  Attendance {
    planned_step: plan.rotation.step,
    lineups: Lineup(plan.rotation).onward(plan.timing.rounds()),
  }
}

// A circle has one step for as long as it lasts. So the step of its `first` round, which is shown
// while it's due, is the one that's called in each of its rounds, and that its dancers move by.
pub proof fn a_circle_moves_by_its_step(
  class: Attendance,
  first: Size,
  round: Size,
  dancer: Dancer,
) {
  require first < round < class.lineups.size
  require every later in first + 1..=round { not class.is_new_circle(later) }

  spec shown = class.lineups[first].rotation()
  spec places = if dancer.role == shown.circle.movers() { shown.step } else { 0 }
  claim class.lineups[round].rotation() == shown
  claim if class.lineups[round - 1].spot_of(dancer) is some(from) {
    class.lineups[round].spot_of(dancer) is some(to) and to == (from + places) % shown.circle.size()
  }

  if round - 1 > first { a_circle_moves_by_its_step(class, first, round - 1, dancer) }

  // The round before has that step too, and this one is a turn on from it.
  a_turn_moves_the_movers_by_the_step(class.lineups[round - 1], dancer, class.lineups[round].turns)
}
