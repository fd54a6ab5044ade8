// Where everyone stands in each round, and so who dances with whom. Rounds are counted from zero.
import ./circle { Circle, Spot }
import ./dancers { Dancer, Role, max_headcount }

// How many places the movers go clockwise at each change. It may be more than a lap.
pub type Step = Int where 1 <= it <= max_headcount

pub data Rotation { circle: Circle, step: Step }

// How far a mover is from the top of the circle, counting every lap that they've made.
pub fn Rotation.places_round(self, mover: Dancer, round: Size) -> Int {
  require @circle.has(mover)

  mover.index + round * @step
}

pub fn Rotation.spot_of(self, dancer: Dancer, round: Size) -> Spot {
  require @circle.has(dancer)
  claim result < @circle.size()

  if dancer.role == @circle.movers() {
    @places_round(dancer, round) % @circle.size()
  } else {
    @circle.home_of(dancer.index)
  }
}

// Every spot always has a mover, who's found by walking back to where they began.
pub fn Rotation.mover_at(self, spot: Spot, round: Size) -> Dancer {
  require spot < @circle.size()
  claim result.role == @circle.movers() and @circle.has(result)
  claim @spot_of(result, round) == spot

  Dancer { role: @circle.movers(), index: (spot - round * @step).floor_mod(@circle.size()) }
}

// It's none for a dancer who waits in this round.
pub fn Rotation.partner_of(self, dancer: Dancer, round: Size) -> Dancer? {
  require @circle.has(dancer)
  claim never panics

  spot = @spot_of(dancer, round)
  if dancer.role != @circle.movers() { return @mover_at(spot, round) }
  Dancer { role: @circle.hosts(), index: try @circle.host_at(spot) }
}

// Who sits out, in the order of their numbers.
pub fn Rotation.waiting_in(self, round: Size) -> List<Dancer> {
  claim never panics
  claim every dancer in result { @circle.has(dancer) and @partner_of(dancer, round) is none }
  claim every role: Role {
    every dancer in @circle.dancers(role) {
      if @partner_of(dancer, round) is none { result.has(dancer) }
    }
  }

  claim every at in 1..result.size { result[at - 1].index < result[at].index }

  @circle.dancers(@circle.movers()).filter(mover => @partner_of(mover, round) is none)
}

// In every round, each dancer has exactly one partner or one waiting spot. A partner is of the
// other role, and is the only other dancer at the spot. A dancer who waits has the spot alone.
pub proof fn one_partner_or_one_waiting_spot(rotation: Rotation, dancer: Dancer, round: Size) {
  require rotation.circle.has(dancer)

  spec spot = rotation.spot_of(dancer, round)
  claim match rotation.partner_of(dancer, round) {
    some(partner) => rotation.circle.has(partner)
      and partner.role != dancer.role
      and rotation.partner_of(partner, round) == dancer
    none => rotation.circle.host_at(spot) is none
  }

  claim every other: Dancer {
    if rotation.circle.has(other) and other != dancer {
      (rotation.spot_of(other, round) == spot) == (rotation.partner_of(dancer, round) == other)
    }
  }
}

// Nobody sits out while someone they could dance with is sitting out too.
pub proof fn only_the_larger_role_waits(rotation: Rotation, dancer: Dancer, round: Size) {
  require rotation.circle.has(dancer), rotation.partner_of(dancer, round) is none
  claim rotation.circle.headcount(dancer.role) > rotation.circle.headcount(dancer.role.other())
}

// What the teacher calls out is what happens: at each change the larger role goes the step's number
// of places clockwise, and the smaller stays put.
pub proof fn the_larger_role_moves_by_the_step(
  rotation: Rotation,
  dancer: Dancer,
  round: Size,
  next: Size,
) {
  require rotation.circle.has(dancer), next == round + 1

  spec places = if dancer.role == rotation.circle.movers() { rotation.step } else { 0 }
  claim rotation.spot_of(dancer, next)
    == (rotation.spot_of(dancer, round) + places) % rotation.circle.size()
}
