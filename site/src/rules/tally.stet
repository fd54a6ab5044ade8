// What some rounds add up to for a dancer, who may have been away for any of them.
import ./dancers { Dancer, max_headcount }
import ./lineup { Lineup }

pub spec fn waits_in(lineups: [Lineup], dancer: Dancer) -> Int {
  lineups.count(lineup => lineup.part_of(dancer) is :waits)
}

pub spec fn meet_in(lineups: [Lineup], a: Dancer, b: Dancer) -> Bool {
  any lineup in lineups { lineup.part_of(a) == :dances(b) }
}

// How many different partners a dancer has.
pub spec fn partners_in(lineups: [Lineup], dancer: Dancer) -> Int {
  range_list(0, max_headcount)
    .count(index => meet_in(lineups, dancer, Dancer { role: dancer.role.other(), index }))
}

// `has_met` goes by the indexes of the other role.
pub data Tally { dances: Size, waits: Size, has_met: List<Bool> }

pub fn Tally.partners(self) -> Size { @has_met.count(has_met => has_met) }

pub spec fn Tally.is_of(self, lineups: [Lineup], dancer: Dancer) -> Bool {
  @dances == lineups.count(lineup => lineup.part_of(dancer) is :dances(_))
    and @waits == waits_in(lineups, dancer)
    and @has_met.size == max_headcount
    and every index, has_met in @has_met {
      has_met == meet_in(lineups, dancer, Dancer { role: dancer.role.other(), index })
    }
}

pub fn tally_of(lineups: [Lineup], dancer: Dancer) -> Tally {
  claim never panics
  claim result.is_of(lineups, dancer)
  claim result.partners() == partners_in(lineups, dancer)

  // A round away is neither a dance nor a wait.
  claim result.dances + result.waits == lineups.count(lineup => lineup.roster.has(dancer))

  var tally = Tally { dances: 0, waits: 0, has_met: List.filled(max_headcount, false) }
  for lineup in lineups {
    match lineup.part_of(dancer) {
      :dances(partner) => {
        tally.dances += 1
        tally.has_met[partner.index] = true
      }
      :waits => tally.waits += 1
      :away => {}
    }
  }

  tally
}
