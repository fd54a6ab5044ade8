import ./circle { Circle }
import ./walkthrough { partners_by_round, walk_through }

test "eleven spots are one loop, unless the step is a whole lap" {
  step = each(1..=12)
  rotation = Rotation { circle: Circle { leaders: 8, followers: 11 }, step }
  expect is_complete(rotation) == (step != 11)
}

test "three places round twelve spots makes three loops of four" {
  rotation = Rotation { circle: Circle { leaders: 8, followers: 12 }, step: 3 }
  expect not is_complete(rotation)
  expect loop_count(rotation) == 3 and cycle_length(rotation) == 4
  expect loop_of(rotation, follower(4)) == 1 and loop_of(rotation, leader(2)) == 0
}

expect is_complete(Rotation { circle: Circle { leaders: 1, followers: 1 }, step: 5 })
expect not is_complete(Rotation { circle: Circle { leaders: 0, followers: 5 }, step: 1 })

test "a step is complete just when walking round meets everyone" (rotation: Rotation) {
  circle = rotation.circle
  history = walk_through(rotation, circle.size())
  meets_all = circle.dancers(:leader).all(dancer => {
    partners = partners_by_round(history, dancer)
    circle.dancers(:follower).all(other => partners.has(other))
  })

  expect is_complete(rotation) == (meets_all and circle.couples() > 0)
}

test "each mover of a loop meets just the hosts of that loop" (rotation: Rotation) {
  history = walk_through(rotation, rotation.circle.size())
  expect loops(rotation).sum(it => it.movers.size) == rotation.circle.size()
  for group in loops(rotation) {
    for mover in group.movers {
      met = Set.of(partners_by_round(history, mover).filter_map(partner => partner))
      expect met == Set.of(group.hosts)
    }
  }
}
