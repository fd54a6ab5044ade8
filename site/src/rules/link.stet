// The class is kept in the address, so that it survives a reload and can be sent to someone.
import web
import ./dancers { Headcount }
import ./plan { Setup }
import ./rotation { Step }
import ./timing { PartnerSeconds, PracticeMinutes }

// It's only a query, so it leads to the same page in whatever folder that's served from.
pub fn link_to(setup: Setup) -> Href {
  Setup { leaders, followers, minutes, seconds, step } = setup
  "?leaders={leaders}&followers={followers}&minutes={minutes}&seconds={seconds}&step={step}"
}

// An entry that's missing, or isn't a number within its limits, is that of the brief's salsa class.
pub fn setup_at(address: Str) -> Setup {
  query = web.query_pairs(address)
  Setup {
    leaders: entry(query, "leaders", number => Headcount.of(number)) else 8,
    followers: entry(query, "followers", number => Headcount.of(number)) else 11,
    minutes: entry(query, "minutes", number => PracticeMinutes.of(number)) else 30,
    seconds: entry(query, "seconds", number => PartnerSeconds.of(number)) else 180,
    step: entry(query, "step", number => Step.of(number)) else 2,
  }
}

fn entry<T>(query: [(Text, Text)], name: Str, within_limits: fn(Int) -> T?) -> T? {
  (_, text) = try query.first_where(pair => pair.0 == name)
  within_limits(try text.to_int())
}
