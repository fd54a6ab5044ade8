import ./circle { Circle }
import ./dancers { follower, leader }
import ./rotation { Rotation }

test "a partner counts once, and a round away counts as nothing" {
  three = Lineup(Rotation { circle: Circle { leaders: 2, followers: 3 }, step: 1 })
  two = Lineup(Rotation { circle: Circle { leaders: 2, followers: 2 }, step: 1 })
  (dancer, figures) = each(
    (leader(0), (6, 0, 3)),
    (follower(0), (5, 1, 2)),
    (follower(2), (2, 2, 2)),
    (follower(3), (0, 0, 0)),
  )
  tally = tally_of(three.onward(4) + two.onward(2), dancer)
  expect (Int(tally.dances), Int(tally.waits), Int(tally.partners())) == figures
}
