// A slow, plain model for the tests to compare with. It lines the dancers up and walks them round
// one place at a time, with none of the rules' arithmetic.
import ./dancers { Dancer, Role }
import ./rotation { Rotation }

// Who stands at one spot.
pub data Stand { mover: Dancer, host: Dancer? }

// The whole circle in each of the first rounds.
pub fn walk_through(rotation: Rotation, rounds: Int) -> List<List<Stand>> {
  circle = rotation.circle
  moving: Role = if circle.followers >= circle.leaders { :follower } else { :leader }
  waiting_spots = circle.waiting_spots()
  var movers = circle.dancers(moving), history = List<List<Stand>>()
  for _ in 0..rounds {
    var hosts = circle.dancers(moving.other()), stands = List<Stand>()
    for spot, mover in movers {
      host: Dancer? = if waiting_spots.has(spot) { none } else { hosts.remove(0) }
      stands.push(Stand { mover, host })
    }

    history.push(stands)
    for _ in 0..rotation.step {
      last = movers.pop() else panic("a circle has a mover")
      movers.insert(0, last)
    }
  }

  history
}

// Who a dancer is with in each of the first rounds.
pub fn partners_by_round(history: [List<Stand>], dancer: Dancer) -> List<Dancer?> {
  history.map(stands => {
    stand = stands.first_where(it => it.mover == dancer or it.host == dancer)
      else panic("every dancer stands somewhere")
    if stand.mover == dancer { stand.host } else { some(stand.mover) }
  })
}
