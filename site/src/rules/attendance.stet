// Who's in each round of a class, as dancers arrive, leave and come back.
//
// Entries aren't kept apart from the rounds. One is just a dancer who's in a round and wasn't in
// the one before, or the other way about, so it belongs to the round in which it takes effect.
import ./advice { is_nearest_complete }
import ./circle { Circle }
import ./cycle { is_complete }
import ./dancers { Dancer, Role, max_headcount }
import ./lineup { Lineup, a_turn_moves_the_movers_by_the_step }
import ./new_circle { has_best_top, new_circle }
import ./plan { Plan }
import ./roster { Roster }
import ./rotation { Rotation, Step }
import ./tally { Tally, partners_in, tally_of }
import ./timing { RoundCount, max_rounds }

// What the teacher enters about one dancer.
pub type Request = arrive(Role) | leave(Dancer) | come_back(Dancer) | take_back(Dancer)

// Why a request or a pick is refused. A request is `out_of_date` if a change came between its being
// offered and its being made.
pub type Refusal =
  | last_round
  | due_later(round: Size)
  | no_number(Role)
  | role_empty(Role)
  | out_of_date
  | no_new_circle
  | trap(Step)

pub type Movement = arrives | leaves | comes_back
pub data Entry { round: Size, dancer: Dancer, movement: Movement }

// It has a lineup for every round of the practice, as if no more entries will come. `picks` has the
// steps that the teacher has picked, each under the first round of its circle.
pub type Attendance {
  pub readonly planned_step: Step,
  pub readonly lineups: List<Lineup>,
  pub readonly picks: Map<Int, Step> = Map(),
}
  claim @lineups.size <= max_rounds
  claim every round, lineup in @lineups { lineup.turns <= round }
  claim every round in 1..@lineups.size {
    wanted = @picks.get(round) else @planned_step
    follows(@lineups[..round], @lineups[round], wanted, @lineups.size - round)
  }
  claim every round, _ in @picks { 0 < round < @lineups.size and @lineups[round].turns == 0 }

// The same dancers go on by their step, and any others form a new circle.
spec fn follows(past: [Lineup], next: Lineup, wanted: Step, rounds_left: RoundCount) -> Bool {
  require past.size > 0

  last = past[past.size - 1]
  if next.roster == last.roster {
    return next.step == last.step and next.top == last.top and next.turns == last.turns + 1
  }

  next.turns == 0
    and is_complete(next.rotation())
    and is_nearest_complete(next.rotation(), wanted)
    and has_best_top(past, next, rounds_left)
}

pub fn Attendance.new(plan: Plan) -> Attendance {
  require plan.rotation.circle.couples() > 0
  claim result.planned_step == plan.rotation.step and result.lineups.size == plan.timing.rounds()
  claim result.picks.is_empty()
  claim every turns, lineup in result.lineups {
    lineup == Lineup { ..Lineup(plan.rotation), turns }
  }

  Attendance {
    planned_step: plan.rotation.step,
    lineups: Lineup(plan.rotation).onward(plan.timing.rounds()),
  }
}

pub fn Attendance.is_new_circle(self, round: Int) -> Bool {
  claim result
    == (0 < round < @lineups.size and @lineups[round].roster != @lineups[round - 1].roster)

  0 < round < @lineups.size and @lineups[round].turns == 0
}

// Whether going from one round to another takes the class on into a new circle, even if it skips
// that circle's first round. Going back never does.
pub fn Attendance.goes_into_new_circle(self, from: Size, to: Size) -> Bool {
  claim result == any round in from + 1..=to { @is_new_circle(round) }

  for round in from + 1..=to {
    if @is_new_circle(round) { return true }
  }

  false
}

spec fn Attendance.is_in(self, dancer: Dancer, round: Int) -> Bool {
  0 <= round < @lineups.size and @lineups[round].roster.has(dancer)
}

spec fn Attendance.is_used(self, dancer: Dancer, round: Int) -> Bool {
  any earlier in 0..=round { @is_in(dancer, earlier) }
}

// Whether a dancer is in any round up to and including this one.
pub fn Attendance.has_come(self, dancer: Dancer, round: Size) -> Bool {
  require round < @lineups.size
  claim result == @is_used(dancer, round)

  @lineups[..round + 1].any(lineup => lineup.roster.has(dancer))
}

// Everyone who has come by this round, even if they've left since.
pub fn Attendance.everyone_by(self, round: Size) -> List<Dancer> {
  require round < @lineups.size
  claim every dancer: Dancer { result.has(dancer) == @has_come(dancer, round) }

  Roster(Circle { leaders: max_headcount, followers: max_headcount })
    .everyone()
    .filter(dancer => @has_come(dancer, round))
}

pub data Standing { dancer: Dancer, has_left: Bool, tally: Tally }

// How everyone has fared, up to and including this round.
pub fn Attendance.so_far(self, round: Size) -> List<Standing> {
  require round < @lineups.size
  claim never panics
  claim result.map(standing => standing.dancer) == @everyone_by(round)
  claim every standing in result {
    standing.tally.is_of(@lineups[..round + 1], standing.dancer)
      and standing.tally.partners() == partners_in(@lineups[..round + 1], standing.dancer)
      and standing.has_left == not @is_in(standing.dancer, round)
  }

  @everyone_by(round).map(dancer => Standing {
    dancer,
    has_left: not @lineups[round].roster.has(dancer),
    tally: tally_of(@lineups[..round + 1], dancer),
  })
}

// The entries that take effect in a round.
pub fn Attendance.entries_in(self, round: Size) -> List<Entry> {
  claim never panics
  claim every entry: Entry {
    result.has(entry) == (entry.round == round and @is_entry(entry))
  }

  if not @is_new_circle(round) { return [] }
  (before, after) = (@lineups[round - 1].roster, @lineups[round].roster)
  coming = after.everyone().filter(dancer => not before.has(dancer))
  joining = coming.map(dancer => Entry {
    round,
    dancer,
    movement: if @has_come(dancer, round - 1) { :comes_back } else { :arrives },
  })

  prove every entry: Entry {
    if entry.round == round and @is_entry(entry) and entry.movement != :leaves {
      joining.has(entry)
    }
  } by {
    if coming.find(entry.dancer) is some(at) {
      prove joining[at].dancer == entry.dancer and @is_entry(joining[at])
    }
  }

  leaving = before.everyone().filter(dancer => not after.has(dancer))
  joining + leaving.map(dancer => Entry { round, dancer, movement: :leaves })
}

// The entries that are still to take effect.
pub fn Attendance.entries_after(self, round: Size) -> List<Entry> {
  claim every entry: Entry {
    result.has(entry) == (entry.round > round and @is_entry(entry))
  }

  var entries = List<Entry>()
  for later in round + 1..@lineups.size { entries.extend(@entries_in(later)) }
  entries
}

spec fn Attendance.is_entry(self, entry: Entry) -> Bool {
  Entry { round, dancer, movement } = entry
  0 < round < @lineups.size
    and @is_in(dancer, round - 1) == (movement == :leaves)
    and @is_in(dancer, round) == (movement != :leaves)
    and @is_used(dancer, round - 1) == (movement != :arrives)
}

// Why nothing can be entered, taken back or picked in this round, if that's so.
pub fn Attendance.obstacle(self, round: Size) -> Refusal? {
  claim never panics
  claim (result is none)
    == (round + 1 < @lineups.size
      and every later in round + 2..@lineups.size { not @is_new_circle(later) })

  if round + 1 >= @lineups.size { return :last_round }
  for later in reverse round + 2..@lineups.size {
    if @is_new_circle(later) { return :due_later(later) }
  }

  none
}

// Whatever is asked for in a round, it leaves alone that round and the earlier ones, the number of
// rounds, the planned step, and the pick of any circle but the one that's due.
spec fn Attendance.keeps_the_rest(self, before: Attendance, round: Size) -> Bool {
  @lineups.size == before.lineups.size
    and @planned_step == before.planned_step
    and every earlier in 0..min(round + 1, @lineups.size) {
      @lineups[earlier] == before.lineups[earlier]
    }
    and every other: Int {
      other == round + 1 or @picks.get(other) == before.picks.get(other)
    }
}

spec fn Attendance.is_about(self, request: Request, round: Size, dancer: Dancer) -> Bool {
  (is_here, will_be_here) = (@is_in(dancer, round), @is_in(dancer, round + 1))
  match request {
    :arrive(role) => dancer.role == role and @is_lowest_unused(dancer, round + 1)
    :leave(who) => who == dancer and is_here and will_be_here
    :come_back(who) =>
      who == dancer and @is_used(dancer, round) and not is_here and not will_be_here
    :take_back(who) => who == dancer and is_here != will_be_here
  }
}

spec fn Attendance.is_lowest_unused(self, dancer: Dancer, round: Int) -> Bool {
  0 <= dancer.index < 60
    and not @is_used(dancer, round)
    and every index in 0..dancer.index { @is_used(Dancer { ..dancer, index }, round) }
}

// A request has to be about someone, and mustn't take a role's only dancer out of the next round.
spec fn Attendance.allows(self, request: Request, round: Size) -> Bool {
  @obstacle(round) is none and any dancer: Dancer {
    @is_about(request, round, dancer)
      and @lineups[round + 1].roster.indexes(dancer.role) != [dancer.index]
  }
}

// Makes an entry in the current round, or takes one back.
pub fn Attendance.enter(edit self, round: Size, request: Request) {
  claim never panics
  claim succeeds == (old self).allows(request, round)
  claim if fails { identical(self, old self) }
  claim @keeps_the_rest(old self, round)

  // From the next round on, just that one dancer has joined or left.
  claim if succeeds {
    every later in round + 1..@lineups.size {
      every dancer: Dancer {
        (@is_in(dancer, later) != (old self).is_in(dancer, round + 1))
          == (old self).is_about(request, round, dancer)
      }
    }
  }

  // A pick is kept until the last entry for its change goes.
  claim @picks.get(round + 1)
    == if @is_new_circle(round + 1) { (old @picks).get(round + 1) } else { none }

  if @obstacle(round) is some(refusal) { fail refusal }
  dancer = @subject_of(request, round)
  roster = @lineups[round + 1].roster.toggled(dancer) else fail Refusal.role_empty(dancer.role)
  @go_on_with(roster, @picks.get(round + 1), round)
}

// A pick needs a circle that's due, and mustn't trap anyone in it.
spec fn Attendance.allows_pick(self, step: Step, round: Size) -> Bool {
  @obstacle(round) is none
    and @is_new_circle(round + 1)
    and is_complete(Rotation { circle: @lineups[round + 1].roster.circle(), step })
}

// Picks the step of the circle that's due after the current round.
pub fn Attendance.pick(edit self, round: Size, step: Step) {
  claim never panics
  claim succeeds == (old self).allows_pick(step, round)
  claim if fails { identical(self, old self) }
  claim @keeps_the_rest(old self, round)

  // It's the step from the next round on.
  claim if succeeds {
    @picks.get(round + 1) == step
      and every later in round + 1..@lineups.size { @lineups[later].step == step }
  }

  // It puts nobody in or out.
  claim if succeeds {
    every later in round + 1..@lineups.size {
      every dancer: Dancer { @is_in(dancer, later) == (old self).is_in(dancer, round + 1) }
    }
  }

  if @obstacle(round) is some(refusal) { fail refusal }
  if not @is_new_circle(round + 1) { fail Refusal.no_new_circle }
  roster = @lineups[round + 1].roster
  if not is_complete(Rotation { circle: roster.circle(), step }) { fail Refusal.trap(step) }
  @go_on_with(roster, step, round)
}

// The dancer whom a request would put into the next round, or take out of it.
fn Attendance.subject_of(self, request: Request, round: Size) -> Dancer {
  require round + 1 < @lineups.size

  (now, next) = (@lineups[round].roster, @lineups[round + 1].roster)
  match request {
    :arrive(role) => @newcomer(role, round + 1) else fail Refusal.no_number(role)
    :leave(dancer) if now.has(dancer) and next.has(dancer) => dancer
    :come_back(dancer)
      if @has_come(dancer, round) and not now.has(dancer) and not next.has(dancer) => dancer
    :take_back(dancer) if now.has(dancer) != next.has(dancer) => dancer
    else => fail Refusal.out_of_date
  }
}

fn Attendance.newcomer(self, role: Role, round: Size) -> Dancer? {
  require round < @lineups.size
  claim every dancer: Dancer {
    (result == dancer) == (dancer.role == role and @is_lowest_unused(dancer, round))
  }

  for index in 0..max_headcount {
    if not @has_come(Dancer { role, index }, round) { return Dancer { role, index } }
  }

  none
}

// Lays out the rounds after this one. If the last entry was taken back, the old circle goes on,
// and the pick is dropped.
fn Attendance.go_on_with(edit self, roster: Roster, pick: Step?, round: Size) {
  require round + 1 < @lineups.size
  proved require @obstacle(round) is none

  prove every first, _ in @picks { first <= round + 1 }
  (past, now) = (@lineups[..round + 1], @lineups[round])
  rounds_left = @lineups.size - past.size
  next = if roster == now.roster {
    Lineup { ..now, turns: now.turns + 1 }
  } else {
    new_circle(past, roster, pick else @planned_step, rounds_left)
  }

  @lineups =
    past + List.filled_by(rounds_left, later => Lineup { ..next, turns: next.turns + later })
  if next.turns == 0 and pick is some(step) {
    @picks[round + 1] = step
  } else {
    _ = @picks.swap_remove(round + 1)
  }
}

// A circle has one step for as long as it lasts. So the step of its `first` round, which is shown
// while it's due, is the one that's called in each of its rounds, and that its dancers move by.
pub proof fn a_circle_moves_by_its_step(
  class: Attendance,
  first: Size,
  round: Size,
  dancer: Dancer,
) {
  require first < round < class.lineups.size
  require every later in first + 1..=round { not class.is_new_circle(later) }

  spec shown = class.lineups[first].rotation()
  spec places = if dancer.role == shown.circle.movers() { shown.step } else { 0 }
  claim class.lineups[round].rotation() == shown
  claim if class.lineups[round - 1].spot_of(dancer) is some(from) {
    class.lineups[round].spot_of(dancer) is some(to) and to == (from + places) % shown.circle.size()
  }

  if round - 1 > first { a_circle_moves_by_its_step(class, first, round - 1, dancer) }

  // The round before has that step too, and this one is a turn on from it.
  a_turn_moves_the_movers_by_the_step(class.lineups[round - 1], dancer, class.lineups[round].turns)
}
