// A dance card is one dancer's evening: who they're with in each round, and what that adds up to.
import ./cycle { cycle_length, is_complete, meet_within }
import ./dancers { Dancer }
import ./rotation { Rotation }

part proofs/cards

// A round without a partner is a wait.
pub data Card { dancer: Dancer, partners: List<Dancer?> }

// In how many of the first rounds a dancer has no partner.
pub spec fn rounds_waited(rotation: Rotation, dancer: Dancer, rounds: Size) -> Int {
  require rotation.circle.has(dancer)

  range_list(0, rounds)
    .count(round => 0 <= round < rounds and rotation.partner_of(dancer, round) is none)
}

pub fn card_of(rotation: Rotation, dancer: Dancer, rounds: Size) -> Card {
  require rotation.circle.has(dancer)
  claim never panics
  claim result.dancer == dancer and result.partners.size == rounds
  claim every round in 0..rounds { result.partners[round] == rotation.partner_of(dancer, round) }
  claim result.waits() == rounds_waited(rotation, dancer, rounds)
  claim result.dances() == rounds - result.waits()

  Card { dancer, partners: List.filled_by(rounds, round => rotation.partner_of(dancer, round)) }
}

pub fn Card.waits(self) -> Size { @partners.count(partner => partner is none) }

pub fn Card.dances(self) -> Size {
  claim never panics

  @partners.size - @waits()
}

// Each partner once, in the order that they're first met.
pub fn Card.met(self) -> Set<Dancer> {
  claim never panics
  claim every dancer: Dancer { result.has(dancer) == @partners.has(dancer) }

  Set.of(@partners.filter_map(partner => partner))
}

spec fn Card.waits_through(self, from: Int, to: Int) -> Bool {
  0 <= from <= to <= @partners.size and every round in from..to { @partners[round] is none }
}

// The most rounds in a row without a partner.
pub fn Card.longest_wait(self) -> Int {
  claim never panics
  claim any from in 0..=@partners.size { @waits_through(from, from + result) }
  claim every from in 0..=@partners.size { not @waits_through(from, from + result + 1) }

  var longest = 0, run = 0
  for round, partner in @partners {
    invariant 0 <= run <= longest and @waits_through(round - run, round)
    invariant run == round or @partners[round - run - 1] is not none

    run = if partner is none { run + 1 } else { 0 }
    longest = max(longest, run)
  }

  longest
}

// Over the cycle of a complete step, dancers in the same role wait equally often: each mover once
// for every waiting spot, and each host never.
pub proof fn waits_are_equal(rotation: Rotation, a: Dancer, b: Dancer) {
  require is_complete(rotation), rotation.circle.has(a), rotation.circle.has(b), a.role == b.role

  spec rounds = cycle_length(rotation)
  claim card_of(rotation, a, rounds).waits() == card_of(rotation, b, rounds).waits()
  claim card_of(rotation, a, rounds).waits()
    == rotation.circle.headcount(a.role) - rotation.circle.couples()

  // Each count is worked out by itself, and depends only on the role.
  waits_in_a_cycle(rotation, a)
  waits_in_a_cycle(rotation, b)
}

// The fewest and the most times that any mover waits in the first rounds.
pub fn wait_range(rotation: Rotation, rounds: Size) -> (Size, Size) {
  claim never panics
  spec larger = rotation.circle.movers()
  spec count = rotation.circle.headcount(larger)
  claim every index in 0..count {
    result.0 <= rounds_waited(rotation, Dancer { role: larger, index }, rounds) <= result.1
  }

  claim any index in 0..count {
    rounds_waited(rotation, Dancer { role: larger, index }, rounds) == result.0
  }

  claim any index in 0..count {
    rounds_waited(rotation, Dancer { role: larger, index }, rounds) == result.1
  }

  movers = rotation.circle.dancers(rotation.circle.movers())
  waits = movers.map(mover => card_of(rotation, mover, rounds).waits()).sorted()
  (waits[0], waits[waits.size - 1])
}

// When a couple first dance, if they ever do, and how often they dance during the practice.
pub data Meeting { first_round: Int?, times: Int }

spec fn dances_together(rotation: Rotation, a: Dancer, b: Dancer, rounds: Size) -> Int {
  require rotation.circle.has(a)

  if rounds == 0 { return 0 }
  dances_together(rotation, a, b, rounds - 1) + Int(rotation.partner_of(a, rounds - 1) == b)
}

// Whether `first` is the first round in which a couple dance, or is none and they don't in
// `rounds`.
spec fn is_first_meeting(
  rotation: Rotation,
  a: Dancer,
  b: Dancer,
  first: Int?,
  rounds: Size,
) -> Bool {
  require rotation.circle.has(a)

  match first {
    some(round) => 0 <= round < rounds
      and rotation.partner_of(a, round) == b
      and not meet_within(rotation, a, b, round)
    none => not meet_within(rotation, a, b, rounds)
  }
}

// A dancer's meeting with each dancer of the other role, in the order of their numbers.
pub fn meetings_of(rotation: Rotation, dancer: Dancer, rounds: Size) -> List<Meeting> {
  require rotation.circle.has(dancer)
  claim never panics
  claim result.size == rotation.circle.headcount(dancer.role.other())
  claim every index, meeting in result {
    other = Dancer { role: dancer.role.other(), index }
    meeting.times == dances_together(rotation, dancer, other, rounds)
  }

  claim every index, meeting in result {
    other = Dancer { role: dancer.role.other(), index }
    is_first_meeting(
      rotation,
      dancer,
      other,
      meeting.first_round,
      max(rounds, cycle_length(rotation)),
    )
  }

  others = rotation.circle.headcount(dancer.role.other())
  var meetings = List.filled(others, Meeting { first_round: none, times: 0 })
  for round in 0..max(rounds, cycle_length(rotation)) {
    invariant every index, meeting in meetings {
      other = Dancer { role: dancer.role.other(), index }
      meeting.times == dances_together(rotation, dancer, other, min(round, rounds))
        and is_first_meeting(rotation, dancer, other, meeting.first_round, round)
    }

    partner = rotation.partner_of(dancer, round) else continue
    edit meeting = meetings[partner.index]
    if meeting.first_round is none { meeting.first_round = round }
    if round < rounds { meeting.times += 1 }
  }

  meetings
}
