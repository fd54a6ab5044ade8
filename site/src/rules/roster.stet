// Who's in the room. Everyone keeps their number, so a role's numbers may have gaps.
import ./circle { Circle }
import ./dancers { Dancer, Role, max_headcount }

spec fn are_in_order(indexes: [Int]) -> Bool {
  1 <= indexes.size <= max_headcount and every at, index in indexes {
    0 <= index < max_headcount and every earlier in 0..at { indexes[earlier] < index }
  }
}

// Each role's indexes. Neither role is ever empty, and no number is past the limit.
pub type Roster { leaders: List<Int>, followers: List<Int> }
  claim are_in_order(@leaders) and are_in_order(@followers)

pub fn Roster.new(circle: Circle) -> Roster {
  require circle.couples() > 0
  claim result.circle() == circle
  claim every dancer: Dancer { result.has(dancer) == circle.has(dancer) }

  Roster {
    leaders: List.filled_by(circle.leaders, index => index),
    followers: List.filled_by(circle.followers, index => index),
  }
}

pub fn Roster.indexes(self, role: Role) -> [Int] {
  if role == :leader { @leaders } else { @followers }
}

pub fn Roster.has(self, dancer: Dancer) -> Bool { @indexes(dancer.role).has(dancer.index) }

// In the order of their numbers.
pub fn Roster.dancers(self, role: Role) -> List<Dancer> {
  @indexes(role).map(index => Dancer { role, index })
}

pub fn Roster.everyone(self) -> List<Dancer> {
  claim every dancer: Dancer { result.has(dancer) == @has(dancer) }

  @dancers(:leader) + @dancers(:follower)
}

pub fn Roster.circle(self) -> Circle {
  Circle { leaders: @leaders.size, followers: @followers.size }
}

// The room once a dancer has gone out of it, or come into it. It's none if that empties a role.
pub fn Roster.toggled(self, dancer: Dancer) -> Roster? {
  require 0 <= dancer.index < max_headcount
  claim never panics
  claim (result is none) == (@indexes(dancer.role) == [dancer.index])
  claim if result is some(roster) {
    every other: Dancer { roster.has(other) == (@has(other) != (other == dancer)) }
  }

  var indexes = List<Int>()
  for index in 0..max_headcount {
    invariant indexes.size <= index and (indexes.is_empty() or are_in_order(indexes))
    invariant every other: Int {
      indexes.has(other)
        == (0 <= other < index and @indexes(dancer.role).has(other) != (other == dancer.index))
    }

    if @indexes(dancer.role).has(index) != (index == dancer.index) { indexes.push(index) }
  }

  if indexes.is_empty() { return none }

  match dancer.role {
    :leader => Roster { ..self, leaders: indexes }
    :follower => Roster { ..self, followers: indexes }
  }
}
