import ./circle { Circle }
import ./dancers { follower, leader }

// L2 and L3, with F1, F3 and F5.
fn room_with_gaps() -> Roster {
  var roster = Roster(Circle { leaders: 3, followers: 3 })
  for dancer in [leader(0), follower(1), follower(4)] {
    roster = roster.toggled(dancer) else panic("no role is emptied")
  }

  roster
}

test "dancers keep their numbers in a circle with gaps" {
  lineup = Lineup { roster: room_with_gaps(), step: 1, top: 2 }
  expect lineup.top_couple() == (follower(4), leader(1))
  expect lineup.part_of(leader(2)) == :dances(follower(0))
  expect lineup.waiting() == [follower(2)]
  expect lineup.part_of(leader(0)) == :away and lineup.part_of(follower(3)) == :away

  next = Lineup { ..lineup, turns: 1 }
  expect next.top_couple() == (follower(2), leader(1)) and next.waiting() == [follower(0)]
}

test "a role can't be emptied" {
  roster = Roster(Circle { leaders: 1, followers: 2 })
  expect roster.toggled(leader(0)) is none and roster.toggled(follower(0)) is not none
}

test "with everyone there, a lineup is the planned rotation" (rotation: Rotation, turns: u8) {
  if rotation.circle.couples() == 0 { return }
  lineup = Lineup { roster: Roster(rotation.circle), step: rotation.step, turns }
  expect lineup.waiting() == rotation.waiting_in(turns)
  for dancer in rotation.circle.dancers(:leader) {
    if rotation.partner_of(dancer, turns) is some(partner) {
      expect lineup.part_of(dancer) == :dances(partner)
    }
  }
}
