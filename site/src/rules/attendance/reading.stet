// What can be read off a class: its new circles, who has come, how they've fared and its entries.
part of attendance

pub fn Attendance.is_new_circle(self, round: Int) -> Bool {
  claim result
    == (0 < round < @lineups.size and @lineups[round].roster != @lineups[round - 1].roster)

  0 < round < @lineups.size and @lineups[round].turns == 0
}

// Whether going from one round to another takes the class on into a new circle, even if it skips
// that circle's first round. Going back never does.
pub fn Attendance.goes_into_new_circle(self, from: Size, to: Size) -> Bool {
  claim result == any round in from + 1..=to { @is_new_circle(round) }

  for round in from + 1..=to {
    if @is_new_circle(round) { return true }
  }

  false
}

spec fn Attendance.is_in(self, dancer: Dancer, round: Int) -> Bool {
  0 <= round < @lineups.size and @lineups[round].roster.has(dancer)
}

spec fn Attendance.is_used(self, dancer: Dancer, round: Int) -> Bool {
  any earlier in 0..=round { @is_in(dancer, earlier) }
}

// Whether a dancer is in any round up to and including this one.
pub fn Attendance.has_come(self, dancer: Dancer, round: Size) -> Bool {
  require round < @lineups.size
  claim result == @is_used(dancer, round)

  @lineups[..round + 1].any(lineup => lineup.roster.has(dancer))
}

// Everyone who has come by this round, even if they've left since.
pub fn Attendance.everyone_by(self, round: Size) -> List<Dancer> {
  require round < @lineups.size
  claim every dancer: Dancer { result.has(dancer) == @has_come(dancer, round) }

  Roster(Circle { leaders: max_headcount, followers: max_headcount })
    .everyone()
    .filter(dancer => @has_come(dancer, round))
}

pub data Standing { dancer: Dancer, has_left: Bool, tally: Tally }

// How everyone has fared, up to and including this round.
pub fn Attendance.so_far(self, round: Size) -> List<Standing> {
  require round < @lineups.size
  claim never panics
  claim result.map(standing => standing.dancer) == @everyone_by(round)
  claim every standing in result {
    standing.tally.is_of(@lineups[..round + 1], standing.dancer)
      and standing.tally.partners() == partners_in(@lineups[..round + 1], standing.dancer)
      and standing.has_left == not @is_in(standing.dancer, round)
  }

  @everyone_by(round).map(dancer => Standing {
    dancer,
    has_left: not @lineups[round].roster.has(dancer),
    tally: tally_of(@lineups[..round + 1], dancer),
  })
}

pub type Movement = arrives | leaves | comes_back
pub data Entry { round: Size, dancer: Dancer, movement: Movement }

// The entries that take effect in a round.
pub fn Attendance.entries_in(self, round: Size) -> List<Entry> {
  claim never panics
  claim every entry: Entry {
    result.has(entry) == (entry.round == round and @is_entry(entry))
  }

  if not @is_new_circle(round) { return [] }
  (before, after) = (@lineups[round - 1].roster, @lineups[round].roster)
  coming = after.everyone().filter(dancer => not before.has(dancer))
  joining = coming.map(dancer => Entry {
    round,
    dancer,
    movement: if @has_come(dancer, round - 1) { :comes_back } else { :arrives },
  })

  prove every entry: Entry {
    if entry.round == round and @is_entry(entry) and entry.movement != :leaves {
      joining.has(entry)
    }
  } by {
    if coming.find(entry.dancer) is some(at) {
      prove joining[at].dancer == entry.dancer and @is_entry(joining[at])
    }
  }

  leaving = before.everyone().filter(dancer => not after.has(dancer))
  joining + leaving.map(dancer => Entry { round, dancer, movement: :leaves })
}

// The entries that are still to take effect.
pub fn Attendance.entries_after(self, round: Size) -> List<Entry> {
  claim every entry: Entry {
    result.has(entry) == (entry.round > round and @is_entry(entry))
  }

  var entries = List<Entry>()
  for later in round + 1..@lineups.size { entries.extend(@entries_in(later)) }
  entries
}

spec fn Attendance.is_entry(self, entry: Entry) -> Bool {
  Entry { round, dancer, movement } = entry
  0 < round < @lineups.size
    and @is_in(dancer, round - 1) == (movement == :leaves)
    and @is_in(dancer, round) == (movement != :leaves)
    and @is_used(dancer, round - 1) == (movement != :arrives)
}
