// What making an entry and picking a step have in common.
part of attendance

// Why a request or a pick is refused. A request is `out_of_date` if a change came between its being
// offered and its being made.
pub type Refusal =
  | last_round
  | due_later(round: Size)
  | no_number(Role)
  | role_empty(Role)
  | out_of_date
  | no_new_circle
  | trap(Step)

// Why nothing can be entered, taken back or picked in this round, if that's so.
pub fn Attendance.obstacle(self, round: Size) -> Refusal? {
  claim never panics
  claim (result is none)
    == (round + 1 < @lineups.size
      and every later in round + 2..@lineups.size { not @is_new_circle(later) })

  if round + 1 >= @lineups.size { return :last_round }
  for later in reverse round + 2..@lineups.size {
    if @is_new_circle(later) { return :due_later(later) }
  }

  none
}

// Whatever is asked for in a round, it leaves alone that round and the earlier ones, the number of
// rounds, the planned step, and the pick of any circle but the one that's due.
spec fn Attendance.keeps_the_rest(self, before: Attendance, round: Size) -> Bool {
  @lineups.size == before.lineups.size
    and @planned_step == before.planned_step
    and every earlier in 0..min(round + 1, @lineups.size) {
      @lineups[earlier] == before.lineups[earlier]
    }
    and every other: Int {
      other == round + 1 or @picks.get(other) == before.picks.get(other)
    }
}

// Lays out the rounds after this one. If the last entry was taken back, the old circle goes on,
// and the pick is dropped.
fn Attendance.go_on_with(edit self, roster: Roster, pick: Step?, round: Size) {
  require round + 1 < @lineups.size
  proved require @obstacle(round) is none

  prove every first, _ in @picks { first <= round + 1 }
  (past, now) = (@lineups[..round + 1], @lineups[round])
  rounds_left = @lineups.size - past.size
  next = if roster == now.roster {
    Lineup { ..now, turns: now.turns + 1 }
  } else {
    new_circle(past, roster, pick else @planned_step, rounds_left)
  }

  @lineups =
    past + List.filled_by(rounds_left, later => Lineup { ..next, turns: next.turns + later })
  if next.turns == 0 and pick is some(step) {
    @picks[round + 1] = step
  } else {
    _ = @picks.swap_remove(round + 1)
  }
}
