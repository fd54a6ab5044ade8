import ./walkthrough { partners_by_round, walk_through }

fn class(leaders: Headcount, followers: Headcount, step: Step) -> Rotation {
  Rotation { circle: Circle { leaders, followers }, step }
}

test "the count of couples matches the walk round the circle" (rotation: Rotation, rounds: u8) {
  var couples = Set<(Dancer, Dancer)>()
  for stands in walk_through(rotation, rounds % 70) {
    for stand in stands {
      if stand.host is some(host) { couples.add((stand.mover, host)) }
    }
  }

  expect pairs_met(rotation, rounds % 70) == couples.size
}

// The longest run of waits that any dancer has in three laps' worth of rounds.
fn longest_wait_on_the_floor(rotation: Rotation) -> Int {
  history = walk_through(rotation, 3 * rotation.circle.size())
  var longest = 0
  for dancer in rotation.circle.dancers(:leader) + rotation.circle.dancers(:follower) {
    var run = 0
    for partner in partners_by_round(history, dancer) {
      run = if partner is none { run + 1 } else { 0 }
      longest = max(longest, run)
    }
  }

  longest
}

test "in every small class, the longest wait is that of whoever waits longest" {
  for leaders in 1..=12 {
    for followers in 1..=12 {
      for step in 1..=13 {
        rotation = class(leaders, followers, step)
        if is_complete(rotation) {
          expect longest_wait(rotation) == longest_wait_on_the_floor(rotation)
        }
      }
    }
  }
}

test "in a class of any size, the longest wait is that of whoever waits longest" (drawn: Rotation) {
  rotation = untangled(drawn)
  if is_complete(rotation) {
    expect longest_wait(rotation) == longest_wait_on_the_floor(rotation)
  }
}

expect longest_wait(class(8, 11, 2)) == 1
expect longest_wait(class(8, 11, 4)) == 3
expect longest_wait(class(8, 8, 3)) == 0
expect longest_wait(class(1, 5, 1)) == 4

expect untangled(class(8, 12, 3)).step == 1
expect untangled(class(8, 12, 4)).step == 5
expect untangled(class(8, 12, each(24, 15))).step == 1 and untangled(class(8, 12, 20)).step == 7
expect untangled(class(8, 12, 13)).step == 13 and untangled(class(1, 1, 60)).step == 60
expect untangled(class(2, 2, 2)).step == 1
expect untangled(class(8, 20, 16)).step == 17 and untangled(class(20, 8, 16)).step == 17
expect untangled(class(2, 1, 30)).step == 1
expect untangled(class(1, 59, 59)).step == 1 and untangled(class(1, 60, 60)).step == 1
expect untangled(class(1, 60, 58)).step == 59

test "in the salsa class one follower should lead, and then two places is a trap" {
  expect helpful_swaps(class(8, 11, 2)) == [Swap { count: 1, rotation: class(9, 10, 1) }]
}

test "a lopsided class is offered one swap, two, and enough to balance it" {
  swaps = helpful_swaps(class(14, 4, 1))
  expect swaps.map(swap => swap.count) == [1, 2, 5]
  expect swaps.map(swap => swap.rotation) == [class(13, 5, 1), class(12, 6, 1), class(9, 9, 1)]
}

expect helpful_swaps(class(8, each(7, 8, 9), 1)) == []
expect helpful_swaps(class(0, 2, 1)) == [Swap { count: 1, rotation: class(1, 1, 1) }]

expect swap_would_only_untangle(class(8, 8, 2))

expect not swap_would_only_untangle(
  each(class(8, 8, 3), class(8, 8, 6), class(7, 8, 2), class(60, 60, 2))
)
