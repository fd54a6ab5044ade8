// A slow, plain model of a new circle. It tries each mover at the top, walks everyone through the
// rest of the practice, and then counts what happened.
import ./advice { untangled }
import ./circle { Circle }
import ./dancers { Dancer, Role }
import ./lineup { Lineup }
import ./rotation { Rotation, Step }
import ./walkthrough { Stand, walk_through }

// The whole practice, if those who are `present` form a circle after the `past` rounds.
pub fn regroup(
  past: List<List<Stand>>,
  present: [Dancer],
  wanted: Step,
  rounds_left: Int,
) -> List<List<Stand>> {
  in_order = present.sorted_by(dancer => dancer.index)
  leaders = in_order.filter(dancer => dancer.role == :leader)
  followers = in_order.filter(dancer => dancer.role == :follower)
  (movers, hosts) = if leaders.size > followers.size {
    (leaders, followers)
  } else {
    (followers, leaders)
  }

  circle = Circle { leaders: leaders.size, followers: followers.size }
  walk = walk_through(untangled(Rotation { circle, step: wanted }), rounds_left)
  choices = List.filled_by(movers.size, top => {
    ring = movers[top..] + movers[..top]
    past + walk.map(stands => stands.map(stand => Stand {
      mover: ring[stand.mover.index],
      host: stand.host.map(host => hosts[host.index]),
    }))
  })

  choices.min_by(practice => faults(practice, past.size, present)) else panic("there's a mover")
}

fn faults(practice: [List<Stand>], change: Int, present: [Dancer]) -> List<Int> {
  (before, after) = (practice[change - 1], practice[change])
  waits = practice.flat_map(stands => sitting_out(stands))
  [
    sitting_out(before).count(dancer => sitting_out(after).has(dancer)),
    couples_of(before).count(couple => couples_of(after).has(couple)),
    present.map(dancer => waits.count(it => it == dancer)).max() else panic("someone's there"),
    -Set.of(practice.flat_map(stands => couples_of(stands))).size,
    after[0].mover.index,
  ]
}

pub fn sitting_out(stands: [Stand]) -> List<Dancer> {
  stands.filter(stand => stand.host is none).map(stand => stand.mover)
}

// Each has its leader first.
pub fn couples_of(stands: [Stand]) -> List<(Dancer, Dancer)> {
  stands.filter_map(stand => {
    host = try stand.host
    some(if host.role == :leader { (host, stand.mover) } else { (stand.mover, host) })
  })
}

// A lineup has the model's dancers at the model's spots, and nobody else.
pub fn expect_same(lineup: Lineup, stands: [Stand]) {
  expect lineup.roster.everyone().size == stands.size + couples_of(stands).size
  for spot, stand in stands {
    expect lineup.dancer_in(lineup.rotation().mover_at(spot, lineup.turns)) == stand.mover
    expect lineup.part_of(stand.mover)
      == if stand.host is some(host) { :dances(host) } else { :waits }
  }
}
