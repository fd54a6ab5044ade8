import ./dancers { follower, leader }
import ./walkthrough { partners_by_round, walk_through }

const salsa = Circle { leaders: 8, followers: 11 }

test "a follower passes the leaders clockwise, and waits between them" {
  rotation = Rotation { circle: salsa, step: 2 }
  expect rotation.partner_of(follower(0), 0) == leader(0)
  expect rotation.partner_of(follower(0), 1) == leader(2)
  expect rotation.partner_of(follower(0), 2) == leader(3)
  expect rotation.partner_of(follower(0), 5) is none
  expect rotation.partner_of(leader(0), 1) == follower(9)
}

test "partners are those found by walking everyone round" (rotation: Rotation) {
  history = walk_through(rotation, 12)
  for role in Role.all {
    for index in 0..rotation.circle.headcount(role) {
      dancer = Dancer { role, index }
      for round, partner in partners_by_round(history, dancer) {
        expect rotation.partner_of(dancer, round) == partner
      }
    }
  }
}
