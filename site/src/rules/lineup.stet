// Where everyone stands in one round of a class that people may have joined or left.
//
// A rotation numbers each role from the top of the circle, with no gaps. Here each of its dancers
// is just a *seat*, which a dancer of the roster fills for as long as the circle lasts.
import ./circle { Spot }
import ./dancers { Dancer, Role }
import ./roster { Roster }
import ./rotation { Rotation, Step, one_partner_or_one_waiting_spot }
import ./timing { RoundCount }

// `top` is how many movers have a lower number than the one who began at the top, and `turns` is
// how many changes there have been since.
pub data Lineup { roster: Roster, step: Step, top: Spot = 0, turns: Size = 0 }

// What a dancer does in a round.
pub type Part = dances(partner: Dancer) | waits | away

// The first round of a class as it's planned, in which everyone is their own seat.
pub fn Lineup.new(rotation: Rotation) -> Lineup {
  require rotation.circle.couples() > 0
  claim result.rotation() == rotation and result.turns == 0
  claim every dancer: Dancer {
    result.seat_of(dancer) == if rotation.circle.has(dancer) { some(dancer) } else { none }
  }

  Lineup { roster: Roster(rotation.circle), step: rotation.step }
}

// The first rounds of this circle, while nobody joins or leaves.
pub fn Lineup.onward(self, rounds: RoundCount) -> List<Lineup> {
  claim result.size == rounds
  claim every turns, lineup in result { lineup == Lineup { ..self, turns } }

  List.filled_by(rounds, turns => Lineup { ..self, turns })
}

pub fn Lineup.rotation(self) -> Rotation { Rotation { circle: @roster.circle(), step: @step } }

fn Lineup.shift(self, role: Role) -> Int {
  if role == @roster.circle().movers() { @top } else { 0 }
}

pub fn Lineup.dancer_in(self, seat: Dancer) -> Dancer {
  require @roster.circle().has(seat)
  claim never panics
  claim @roster.has(result) and @seat_of(result) == seat

  indexes = @roster.indexes(seat.role)
  Dancer { ..seat, index: indexes[(seat.index + @shift(seat.role)) % indexes.size] }
}

pub fn Lineup.seat_of(self, dancer: Dancer) -> Dancer? {
  claim never panics
  claim (result is none) == not @roster.has(dancer)

  indexes = @roster.indexes(dancer.role)
  rank = try indexes.find(dancer.index)
  Dancer { ..dancer, index: (rank - @shift(dancer.role)).floor_mod(indexes.size) }
}

pub spec fn Lineup.spot_of(self, dancer: Dancer) -> Spot? {
  @rotation().spot_of(try @seat_of(dancer), @turns)
}

pub fn Lineup.part_of(self, dancer: Dancer) -> Part {
  claim never panics

  seat = @seat_of(dancer) else return :away
  partner = @rotation().partner_of(seat, @turns) else return :waits
  :dances(@dancer_in(partner))
}

// Who sits out, in the order of their numbers.
pub fn Lineup.waiting(self) -> List<Dancer> {
  claim never panics
  claim every dancer: Dancer { result.has(dancer) == (@part_of(dancer) == :waits) }

  @roster.dancers(@roster.circle().movers()).filter(mover => @part_of(mover) == :waits)
}

// The mover and the host at the top of the circle, which is never a waiting spot.
pub fn Lineup.top_couple(self) -> (Dancer, Dancer) {
  claim never panics
  claim result.0.role == @roster.circle().movers()
  claim @spot_of(result.0) == 0 and @part_of(result.0) == :dances(result.1)

  host = Dancer { role: @roster.circle().hosts(), index: 0 }
  (@dancer_in(@rotation().mover_at(0, @turns)), @dancer_in(host))
}

// Each dancer who's present has exactly one partner or one waiting spot, and nobody who's away has
// either. A couple have their spot to themselves, and so does someone who waits.
pub proof fn only_those_present_dance_or_wait(lineup: Lineup, dancer: Dancer, other: Dancer) {
  claim (lineup.part_of(dancer) == :away) == not lineup.roster.has(dancer)
  claim match lineup.part_of(dancer) {
    :dances(partner) => lineup.roster.has(partner)
      and partner.role != dancer.role
      and lineup.part_of(partner) == :dances(dancer)
    :waits => lineup.spot_of(dancer) is some(spot) and lineup.roster.circle().host_at(spot) is none
    :away => lineup.spot_of(dancer) is none
  }

  claim if lineup.roster.has(dancer) and other != dancer {
    (lineup.spot_of(other) == lineup.spot_of(dancer)) == (lineup.part_of(dancer) == :dances(other))
  }

  // It's true of the seats, and no two dancers have the same one.
  seat = lineup.seat_of(dancer) else return
  one_partner_or_one_waiting_spot(lineup.rotation(), seat, lineup.turns)
  other_seat = lineup.seat_of(other) else return
  prove lineup.dancer_in(seat) == dancer and lineup.dancer_in(other_seat) == other
}

// Each role stands clockwise in the order of its numbers: the hosts from the top, at the spots that
// the page would give them, and each mover one place on from the one before.
pub proof fn each_role_stands_in_order(lineup: Lineup, role: Role, rank: Size) {
  require rank < lineup.roster.circle().headcount(role)

  spec circle = lineup.roster.circle()
  spec dancers = lineup.roster.dancers(role)
  claim if rank > 0 { dancers[rank - 1].index < dancers[rank].index }
  claim if role == circle.hosts() { lineup.spot_of(dancers[rank]) == circle.home_of(rank) }
  claim if role == circle.movers() and rank > 0 {
    lineup.spot_of(dancers[rank - 1]) is some(before)
      and lineup.spot_of(dancers[rank]) is some(spot)
      and spot == (before + 1) % circle.size()
  }

  claim if role == circle.movers() and rank == lineup.top and lineup.turns == 0 {
    lineup.spot_of(dancers[rank]) == 0
  }
}

// Within a circle, what the teacher calls out is what happens.
pub proof fn a_turn_moves_the_movers_by_the_step(lineup: Lineup, dancer: Dancer, turns: Size) {
  require turns == lineup.turns + 1

  spec circle = lineup.roster.circle()
  spec places = if dancer.role == circle.movers() { lineup.step } else { 0 }
  spec next = Lineup { ..lineup, turns }
  claim if lineup.spot_of(dancer) is some(from) {
    next.spot_of(dancer) is some(to) and to == (from + places) % circle.size()
  }
}
