// Entering that a dancer arrives, leaves or comes back, and taking that back.
part of attendance

// What the teacher enters about one dancer.
pub type Request = arrive(Role) | leave(Dancer) | come_back(Dancer) | take_back(Dancer)

// Makes an entry in the current round, or takes one back.
pub fn Attendance.enter(edit self, round: Size, request: Request) {
  claim never panics
  claim succeeds == (old self).allows(request, round)
  claim if fails { identical(self, old self) }
  claim @keeps_the_rest(old self, round)

  // From the next round on, just that one dancer has joined or left.
  claim if succeeds {
    every later in round + 1..@lineups.size {
      every dancer: Dancer {
        (@is_in(dancer, later) != (old self).is_in(dancer, round + 1))
          == (old self).is_about(request, round, dancer)
      }
    }
  }

  // A pick is kept until the last entry for its change goes.
  claim @picks.get(round + 1)
    == if @is_new_circle(round + 1) { (old @picks).get(round + 1) } else { none }

  if @obstacle(round) is some(refusal) { fail refusal }
  dancer = @subject_of(request, round)
  roster = @lineups[round + 1].roster.toggled(dancer) else fail Refusal.role_empty(dancer.role)
  @go_on_with(roster, @picks.get(round + 1), round)
}

// A request has to be about someone, and mustn't take a role's only dancer out of the next round.
spec fn Attendance.allows(self, request: Request, round: Size) -> Bool {
  @obstacle(round) is none and any dancer: Dancer {
    @is_about(request, round, dancer)
      and @lineups[round + 1].roster.indexes(dancer.role) != [dancer.index]
  }
}

// Whether this is the dancer whom a request would put into the next round, or take out of it.
spec fn Attendance.is_about(self, request: Request, round: Size, dancer: Dancer) -> Bool {
  (is_here, will_be_here) = (@is_in(dancer, round), @is_in(dancer, round + 1))
  match request {
    :arrive(role) => dancer.role == role and @is_lowest_unused(dancer, round + 1)
    :leave(who) => who == dancer and is_here and will_be_here
    :come_back(who) =>
      who == dancer and @is_used(dancer, round) and not is_here and not will_be_here
    :take_back(who) => who == dancer and is_here != will_be_here
  }
}

spec fn Attendance.is_lowest_unused(self, dancer: Dancer, round: Int) -> Bool {
  0 <= dancer.index < 60
    and not @is_used(dancer, round)
    and every index in 0..dancer.index { @is_used(Dancer { ..dancer, index }, round) }
}

// The dancer whom a request is about.
fn Attendance.subject_of(self, request: Request, round: Size) -> Dancer {
  require round + 1 < @lineups.size

  (now, next) = (@lineups[round].roster, @lineups[round + 1].roster)
  match request {
    :arrive(role) => @newcomer(role, round + 1) else fail Refusal.no_number(role)
    :leave(dancer) if now.has(dancer) and next.has(dancer) => dancer
    :come_back(dancer)
      if @has_come(dancer, round) and not now.has(dancer) and not next.has(dancer) => dancer
    :take_back(dancer) if now.has(dancer) != next.has(dancer) => dancer
    else => fail Refusal.out_of_date
  }
}

fn Attendance.newcomer(self, role: Role, round: Size) -> Dancer? {
  require round < @lineups.size
  claim every dancer: Dancer {
    (result == dancer) == (dancer.role == role and @is_lowest_unused(dancer, round))
  }

  for index in 0..max_headcount {
    if not @has_come(Dancer { role, index }, round) { return Dancer { role, index } }
  }

  none
}
