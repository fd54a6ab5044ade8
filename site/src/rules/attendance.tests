import random
import ./dancers { follower, leader }
import ./regrouping { couples_of, expect_same, regroup, sitting_out }
import ./tally { tally_of }
import ./timing { Timing }
import ./walkthrough { Stand, walk_through }

fn class_of(leaders: Int, followers: Int, step: Step, rounds: Int) -> Plan {
  Plan {
    rotation: Rotation { circle: Circle { leaders, followers }, step },
    timing: Timing { practice_minutes: rounds, partner_seconds: 60 },
  }
}

test "taking back an arrival renumbers nobody, and frees its number" {
  var class = Attendance(class_of(8, 11, 2, 10))
  class.enter(0, :arrive(:follower))
  class.enter(0, :arrive(:follower))
  class.enter(0, :take_back(follower(11)))
  expect class.entries_in(1) == [Entry { round: 1, dancer: follower(12), movement: :arrives }]
  class.enter(1, :arrive(:follower))
  expect class.entries_in(2) == [Entry { round: 2, dancer: follower(11), movement: :arrives }]
}

test "a planned trap goes on as it was, once the only entry is taken back" {
  planned = Attendance(class_of(8, 12, 3, 10))
  var class = copy planned
  class.enter(2, :leave(leader(0)))
  expect class.lineups[3].step == 1
  class.enter(2, :take_back(leader(0)))
  expect class == planned
}

test "the number of someone who has left isn't given to a newcomer, even at the limit" {
  var class = Attendance(class_of(1, 60, 1, 3))
  class.enter(0, :leave(follower(0)))
  expect class.enter(each(0, 1), :arrive(:follower)) fails Refusal.no_number(:follower)
  class.enter(1, :come_back(follower(0)))
}

test "a step that would trap people is refused, and so is one for no new circle" {
  var class = Attendance(class_of(8, 11, 2, 10))
  expect class.pick(2, 3) fails Refusal.no_new_circle
  class.enter(2, :arrive(:follower))
  before = copy class
  step: Step = each(2, 3, 12, 60)
  expect class.pick(2, step) fails Refusal.trap(step)
  expect class.pick(1, 5) fails Refusal.due_later(3)
  expect class.pick(3, 5) fails Refusal.no_new_circle
  expect class == before
}

test "a pick that another entry makes a trap gives way, until it's complete again" {
  var class = Attendance(class_of(8, 11, 2, 10))
  class.enter(2, :arrive(:leader))
  class.pick(2, 8)
  picked = copy class
  class.enter(2, :arrive(:follower))
  expect class.lineups[3].step == 7
  class.enter(2, :take_back(follower(11)))
  expect class == picked and class.lineups[3].step == 8
}

test "a pick stays even if it was the step that the plan gave" {
  var class = Attendance(class_of(8, 11, 2, 10))
  class.enter(2, :arrive(:follower))
  expect class.lineups[3].step == 1
  class.pick(2, 1)
  class.enter(2, :arrive(:follower))
  expect class.lineups[3].step == 1
}

test "a picked circle goes on as it was, once the only entry for the next is taken back" {
  var class = Attendance(class_of(8, 11, 2, 10))
  class.enter(2, :arrive(:leader))
  class.pick(2, 3)
  picked = copy class
  class.enter(3, :leave(leader(0)))
  expect class.lineups[4].step == 2
  class.pick(3, 5)
  class.enter(3, :take_back(leader(0)))
  expect class == picked and class.lineups[4].step == 3
}

test "the class goes into a new circle even if it skips its first round, but never by going back" {
  var class = Attendance(class_of(8, 11, 2, 10))
  class.enter(2, :leave(leader(0)))
  class.enter(3, :come_back(leader(0)))
  for (from, to) in [(2, 3), (3, 4), (0, 9)] { expect class.goes_into_new_circle(from, to) }
  for (from, to) in [(0, 2), (3, 3), (4, 9), (4, 3), (3, 2)] {
    expect not class.goes_into_new_circle(from, to)
  }
}

// The model keeps lists of entries and picks, as the teacher would, and works out all else from
// round 1.
type Model { plan: Plan, entries: List<Entry> = [], picks: List<Pick> = [] }
data Pick { round: Int, step: Step }

fn Model.present_in(self, round: Int) -> List<Dancer> {
  var present = Role.all.flat_map(role => @plan.rotation.circle.dancers(role))
  for entry in @entries.filter(entry => entry.round <= round) {
    if entry.movement == :leaves {
      present.retain(dancer => dancer != entry.dancer)
    } else {
      present.push(entry.dancer)
    }
  }

  present
}

fn Model.knows(self, dancer: Dancer, round: Int) -> Bool {
  @plan.rotation.circle.has(dancer) or @entries.any(it => it.dancer == dancer and it.round <= round)
}

fn Model.can_change(self, round: Int) -> Bool {
  round != @plan.timing.rounds() and not @entries.any(entry => entry.round > round)
}

// It's none if the request is refused.
fn Model.after(self, request: Request, now: Size) -> Model? {
  round = now + 1
  if not @can_change(round) { return none }
  listed = @entries.filter(entry => entry.round == round).map(entry => entry.dancer)
  var next = self
  match request {
    :arrive(role) => {
      var dancer = Dancer { role, index: 0 }
      while @knows(dancer, round) { dancer.index += 1 }
      if dancer.index >= 60 { return none }
      next.entries.push(Entry { round, dancer, movement: :arrives })
    }
    :leave(dancer) => {
      if listed.has(dancer) or not @present_in(now).has(dancer) { return none }
      next.entries.push(Entry { round, dancer, movement: :leaves })
    }
    :come_back(dancer) => {
      if listed.has(dancer) or @present_in(now).has(dancer) or not @knows(dancer, now) {
        return none
      }

      next.entries.push(Entry { round, dancer, movement: :comes_back })
    }
    :take_back(dancer) => {
      if not listed.has(dancer) { return none }
      next.entries.retain(entry => entry.round != round or entry.dancer != dancer)
      if listed.size == 1 { next.picks.retain(pick => pick.round != round) }
    }
  }

  if not Role.all.all(role => next.present_in(round).any(it => it.role == role)) { return none }
  next
}

// It's none if the pick is refused.
fn Model.after_pick(self, step: Step, now: Size) -> Model? {
  round = now + 1
  if not @can_change(round) or not @entries.any(entry => entry.round == round) { return none }
  if not everyone_would_meet(@present_in(round), step) { return none }
  Model { ..self, picks: @picks + [Pick { round, step }] }
}

fn everyone_would_meet(present: [Dancer], step: Step) -> Bool {
  leaders = present.count(dancer => dancer.role == :leader)
  circle = Circle { leaders, followers: present.size - leaders }
  walk = walk_through(Rotation { circle, step }, present.size)
  Set.of(walk.flat_map(stands => couples_of(stands))).size == circle.leaders * circle.followers
}

fn Model.practice(self) -> List<List<Stand>> {
  rounds = @plan.timing.rounds()
  var practice = walk_through(@plan.rotation, rounds)
  for round in 1..rounds {
    if @entries.any(entry => entry.round == round) {
      step = @picks.last_where(pick => pick.round == round)?.step else @plan.rotation.step
      practice = regroup(practice[..round], @present_in(round), step, rounds - round)
    }
  }

  practice
}

test "any mix of entries, picks, taking back and going back agrees with the model" {
  set_time_limit(120s)
  var dice = random.new(each(0..150)), round: Size = 0
  plan = class_of(1 + dice.below(6), 1 + dice.below(6), 1 + dice.below(14), 1 + dice.below(14))
  var class = Attendance(plan), model = Model { plan }
  for _ in 0..50 {
    dancer = Dancer { role: Role.all[dice.below(2)], index: dice.below(7) }
    request: Request = match dice.below(20) {
      0 => :arrive(dancer.role)
      1..=3 => :leave(dancer)
      4..=7 => :come_back(dancer)
      8..=10 => :take_back(dancer)
      11..=14 => {
        step: Step = 1 + dice.below(60)
        if model.after_pick(step, round) is some(next) {
          class.pick(round, step)
          model = next
        } else {
          expect class.pick(round, step) fails _
        }

        continue
      }
      else => {
        round = (round + if dice.below(4) == 0 { -1 } else { 1 }).clamp(0, plan.timing.rounds() - 1)
        continue
      }
    }

    if model.after(request, round) is some(next) {
      class.enter(round, request)
      model = next
    } else {
      expect class.enter(round, request) fails _
    }
  }

  expect_agreement(class, model)
}

fn expect_agreement(class: Attendance, model: Model) {
  practice = model.practice()
  expect class.lineups.size == practice.size
  for round, stands in practice {
    expect_same(class.lineups[round], stands)
    expect class.picks.get(round) == model.picks.last_where(pick => pick.round == round)?.step
    due = model.entries.filter(entry => entry.round == round)
    expect class.entries_in(round).sorted_by(it => it.dancer.tag())
      == due.sorted_by(it => it.dancer.tag())
  }

  for dancer in class.everyone_by(practice.size - 1) {
    tally = tally_of(class.lineups, dancer)
    dances =
      practice.flat_map(stands => couples_of(stands)).filter(it => it.0 == dancer or it.1 == dancer)
    expect tally.dances == dances.size and tally.partners() == Set.of(dances).size
    expect tally.waits == practice.count(stands => sitting_out(stands).has(dancer))
  }
}
