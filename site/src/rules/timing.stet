// How the practice time divides into rounds.

pub const max_practice_minutes = 180
pub const min_partner_seconds = 10
pub const max_partner_seconds = 1800
pub const max_rounds = max_practice_minutes * 60 / min_partner_seconds

// A suggested time per partner is a multiple of this, so that it's easy to say and to set.
const pace_grain = 5

pub type PracticeMinutes = Int where 1 <= it <= max_practice_minutes
pub type PartnerSeconds = Int where min_partner_seconds <= it <= max_partner_seconds
pub type RoundCount = Int where 0 <= it <= max_rounds

pub data Timing { practice_minutes: PracticeMinutes, partner_seconds: PartnerSeconds }

pub fn Timing.practice_seconds(self) -> Size { @practice_minutes * 60 }

// A practice that ends before the first change is one short round.
pub fn Timing.round_seconds(self) -> PartnerSeconds {
  claim result == @partner_seconds or result == @practice_minutes * 60 < @partner_seconds

  min(@partner_seconds, @practice_seconds())
}

// Only whole rounds count.
pub fn Timing.rounds(self) -> Size {
  claim never panics
  claim result >= 1
  claim result * @round_seconds() <= @practice_minutes * 60 < (result + 1) * @round_seconds()

  @practice_seconds() / @round_seconds()
}

pub fn Timing.spare_seconds(self) -> Size {
  claim never panics
  claim @rounds() * @round_seconds() + result == @practice_minutes * 60

  @practice_seconds() % @round_seconds()
}

// The same practice with a time per partner that fits this many rounds, if there's one.
pub fn Timing.quickened_to_fit(self, rounds: Size) -> Timing? {
  require rounds >= 1
  claim never panics
  claim if result is some(timing) {
    timing.rounds() >= rounds and timing.practice_minutes == @practice_minutes
  }

  // It hurries the class no more than it has to.
  claim if result is some(timing) {
    timing.partner_seconds % 5 == 0
      and (timing.partner_seconds + 5) * rounds > @practice_minutes * 60
  }

  claim if result is none {
    rounds * min_partner_seconds > @practice_seconds()
      or @practice_seconds() > rounds * max_partner_seconds
  }

  seconds = @practice_seconds() / rounds / pace_grain * pace_grain
  Timing { ..self, partner_seconds: try PartnerSeconds.of(seconds) }
}

// The same time per partner in the shortest practice that fits this many rounds, if there's one.
pub fn Timing.lengthened_to_fit(self, rounds: u8) -> Timing? {
  claim never panics
  claim if result is some(timing) {
    timing.rounds() >= rounds and timing.partner_seconds == @partner_seconds
  }

  claim if result is some(timing) {
    (timing.practice_minutes - 1) * 60 < rounds * @partner_seconds <= timing.practice_minutes * 60
  }

  claim (result is none) == (rounds == 0 or @partner_seconds * rounds > max_practice_minutes * 60)

  minutes = (@partner_seconds * Int(rounds)).ceil_div(60)
  Timing { ..self, practice_minutes: try PracticeMinutes.of(minutes) }
}

pub fn clock(seconds: Int) -> Text { "{seconds / 60}:{(seconds % 60).zero_pad(2)}" }

// "2.30" is more often meant as 2:30 than as 2.3 minutes, so neither is assumed.
pub fn is_ambiguous_time(text: Str) -> Bool {
  (_, some(fraction)) = text.replace(",", ".").cut('.') else return false
  fraction.size >= 2 and fraction[0].is_digit() and fraction[1].is_digit()
}

// Reads "2:30", or a number of minutes such as "3", "2.5" or "2,5", as seconds.
pub fn parse_clock(text: Str) -> Int? {
  (before, after) = text.trim().cut(':')
  if after is some(seconds_text) {
    minutes = if before.is_empty() { u16(0) } else { try u16.of(try before.parse_digits(10)) }
    seconds = try seconds_text.parse_digits(10)
    if seconds_text.size != 2 or seconds >= 60 { return none }
    return Int(minutes) * 60 + seconds
  }

  if is_ambiguous_time(before) { return none }
  minutes = try before.replace(",", ".").to_float()
  (minutes * 60.0).round().to_int()
}
