// Picking a new circle's step.
part of attendance

// Picks the step of the circle that's due after the current round.
pub fn Attendance.pick(edit self, round: Size, step: Step) {
  claim never panics
  claim succeeds == (old self).allows_pick(step, round)
  claim if fails { identical(self, old self) }
  claim @keeps_the_rest(old self, round)

  // It's the step from the next round on.
  claim if succeeds {
    @picks.get(round + 1) == step
      and every later in round + 1..@lineups.size { @lineups[later].step == step }
  }

  // It puts nobody in or out.
  claim if succeeds {
    every later in round + 1..@lineups.size {
      every dancer: Dancer { @is_in(dancer, later) == (old self).is_in(dancer, round + 1) }
    }
  }

  if @obstacle(round) is some(refusal) { fail refusal }
  if not @is_new_circle(round + 1) { fail Refusal.no_new_circle }
  roster = @lineups[round + 1].roster
  if not is_complete(Rotation { circle: roster.circle(), step }) { fail Refusal.trap(step) }
  @go_on_with(roster, step, round)
}

// A pick needs a circle that's due, and mustn't trap anyone in it.
spec fn Attendance.allows_pick(self, step: Step, round: Size) -> Bool {
  @obstacle(round) is none
    and @is_new_circle(round + 1)
    and is_complete(Rotation { circle: @lineups[round + 1].roster.circle(), step })
}
