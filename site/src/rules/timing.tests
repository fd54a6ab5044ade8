const half_hour = Timing { practice_minutes: 30, partner_seconds: 180 }

expect half_hour.rounds() == 10 and half_hour.spare_seconds() == 0

test "time that's too short for another round is spare" {
  timing = Timing { ..half_hour, partner_seconds: 160 }
  expect timing.rounds() == 11 and timing.spare_seconds() == 40
}

test "a practice that ends before the first change is one round" {
  timing = Timing { practice_minutes: 2, partner_seconds: 180 }
  expect (timing.rounds(), timing.round_seconds(), timing.spare_seconds()) == (1, 120, 0)
}

expect half_hour.quickened_to_fit(11)?.partner_seconds == 160
expect half_hour.lengthened_to_fit(11)?.practice_minutes == 33
expect Timing { ..half_hour, partner_seconds: 170 }.lengthened_to_fit(11)?.practice_minutes == 32
expect Timing { ..half_hour, practice_minutes: 1 }.quickened_to_fit(11) is none
expect Timing { ..half_hour, partner_seconds: 1800 }.lengthened_to_fit(11) is none

expect clock(0) == "0:00" and clock(65) == "1:05" and clock(3600) == "60:00"

expect parse_clock(each("2:30", " 2:30 ", "02:30", "2.5", "2,5")) == 150
expect parse_clock("3") == 180 and parse_clock(":45") == 45
expect parse_clock(each("", ":", "2:", "2:5", "2:60", "1:2:30", "soon", "-1:30", "1e99")) is none
expect parse_clock(each("2.30", "2,30", "1.75", "2.50", "2.00", ".25", " 2.30 ", "2.125")) is none
expect parse_clock("2.3") == 138 and parse_clock("30") == 1800 and parse_clock("10.5") == 630
expect parse_clock("2.") == 120 and parse_clock(each(".5", ",5", "0.5 ")) == 30

test "one digit after a point or a comma is tenths of a minute, and more are refused" {
  for mark in [".", ","] {
    for whole in 0..=30 {
      for fraction in 0..1000 {
        expected: Int? = if fraction < 10 { whole * 60 + fraction * 6 } else { none }
        expect parse_clock("{whole}{mark}{fraction}") == expected
        expect parse_clock("{whole}{mark}0{fraction}") is none
      }
    }
  }
}

test "a time reads back as it's written" (seconds: PartnerSeconds) {
  expect parse_clock(clock(seconds)) == seconds
}

test "no text makes the reader panic" (text: Text) { _ = parse_clock(text) }
