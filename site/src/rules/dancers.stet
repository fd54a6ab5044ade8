// Who turned up.

// Past this, the dancers are too small to tell apart in a drawing of the circle.
pub const max_headcount = 60

pub type Headcount = Int where 0 <= it <= max_headcount

pub table Role | plural: Str | title: Str  | initial: Str {
  leader       | "leaders"   | "Leaders"   | "L"
  follower     | "followers" | "Followers" | "F"
}

pub fn Role.other(self) -> Role {
  claim result != self

  if self == :leader { :follower } else { :leader }
}

// Each role is counted from zero. In a Rotation, the count goes clockwise from the top of the
// circle as it first stands. In a new circle that's true only of the seats (see lineup.stet), since
// dancers keep their numbers: there may be gaps, and any mover may be at the top.
pub data Dancer { role: Role, index: Int }

pub fn leader(index: Int) -> Dancer { Dancer { role: :leader, index } }

pub fn follower(index: Int) -> Dancer { Dancer { role: :follower, index } }

pub fn Dancer.tag(self) -> Text { "{@role.initial}{@index + 1}" }

expect leader(0).tag() == "L1" and follower(10).tag() == "F11"
