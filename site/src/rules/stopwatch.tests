const two_rounds = Timing { practice_minutes: 5, partner_seconds: 120 }

expect progress(two_rounds, 0) == Progress { round: 0, seconds_left: 120 }
expect progress(two_rounds, 119_999) == Progress { round: 0, seconds_left: 1 }
expect progress(two_rounds, 120_000) == Progress { round: 1, seconds_left: 120 }
expect progress(two_rounds, each(240_000, 9_000_000)) == Progress { round: 1, seconds_left: 0 }

test "time that passes in a pause isn't counted" {
  var watch = Stopwatch()
  watch.toggle(1000)
  watch.toggle(4000)
  watch.catch_up(60_000)
  expect watch.elapsed_ms == 3000
  watch.toggle(60_000)
  watch.catch_up(62_000)
  expect watch.elapsed_ms == 5000
}

test "a clock that's set back takes no time off, and is followed from there" {
  var watch = Stopwatch()
  watch.toggle(60_000)
  watch.catch_up(62_000)
  watch.catch_up(0)
  expect watch.elapsed_ms == 2000
  watch.catch_up(500)
  expect watch.elapsed_ms == 2500
}

test "a bell is due once, from a round's end until five seconds later" {
  timing = Timing { practice_minutes: 1, partner_seconds: 25 }
  expect not is_bell_due(timing, 0, 24_999) and is_bell_due(timing, 24_999, 25_000)
  expect not is_bell_due(timing, 25_000, 25_200)
  expect is_bell_due(timing, 0, 29_999) and not is_bell_due(timing, 0, 30_000)

  // The last round ends at 50 seconds, and there's no third.
  expect is_bell_due(timing, 0, 50_000) and not is_bell_due(timing, 0, each(55_000, 75_000))
}

test "a paused class that's put back to round 1 is still under way only if it has had entries" {
  var watch = Stopwatch()
  watch.toggle(1000)
  watch.toggle(4000)
  watch.set(0, 5000)
  expect watch.phase(two_rounds, false) == :ready and watch.phase(two_rounds, true) == :paused
}
