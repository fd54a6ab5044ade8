expect Circle { leaders: 8, followers: 11 }.waiting_spots() == [3, 7, 10]
expect Circle { leaders: 11, followers: 8 }.waiting_spots() == [3, 7, 10]
expect Circle { leaders: 6, followers: 6 }.waiting_spots() == []
expect Circle { leaders: 3, followers: 0 }.waiting_spots() == [0, 1, 2]

expect Circle { leaders: 8, followers: 11 }.movers() == :follower
expect Circle { leaders: 11, followers: 8 }.movers() == :leader
expect Circle { leaders: 8, followers: 8 }.movers() == :follower

test "in every class, the gaps between waiting spots differ by one spot at most" {
  for followers in 0..=max_headcount {
    for leaders in 0..=max_headcount {
      if leaders == followers { continue }
      spots = Circle { leaders, followers }.waiting_spots()
      expect spots.size == (followers - leaders).abs()

      var gaps: List<Int> = [spots[0] + max(leaders, followers) - spots[spots.size - 1]]
      for at in 1..spots.size { gaps.push(spots[at] - spots[at - 1]) }
      expect gaps.all(a => gaps.all(b => a - b <= 1))
    }
  }
}
