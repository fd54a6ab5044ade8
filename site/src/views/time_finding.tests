import test_tabs { BrowserTab, css, open_tab }

with test_tabs

fn finding(tab: BrowserTab) -> List<Text> { tab.texts(css("#time-finding :is(h2, dd, p, button)")) }

test "half an hour is one round too short for the salsa class" {
  expect finding(open_tab("/")) == [
    "Practice ends 1 round before everyone has met",
    "10",
    "80 of 88",
    "2–3",
    "In 30 minutes you fit 10 rounds of 3:00.",
    "Change every 2:40",
    "Practice for 33 minutes",
  ]
}

test "with more leaders than followers, it's the leaders' waits that are counted" {
  tab = open_tab("/?leaders=11&followers=8")
  expect tab.texts(css("#time-finding :is(dt, dd)"))
    == ["rounds", "10", "couples meet", "80 of 88", "waits per leader", "2–3"]
}

test "changing sooner fits the full cycle, and evens out the waiting" {
  tab = open_tab("/")
  tab.click("Change every 2:40")
  expect tab.value("Time per partner") == "2:40"
  expect finding(tab) == [
    "There's time for everyone to meet, by round 11",
    "11",
    "88 of 88",
    "3",
    "In 30 minutes you fit 11 rounds of 2:40, with 0:40 to spare.",
  ]
}

test "a longer practice fits it too, even over a half-typed time" {
  tab = open_tab("/")
  tab.type("Practice time", "3x")
  tab.click("Practice for 33 minutes")
  expect tab.value("Practice time") == "33"
  expect finding(tab)[0] == "There's time for everyone to meet, by round 11"
}

test "a fix is offered only if it's within the limits" {
  (timing, fixes): (Text, List<Text>) = each(
    ("minutes=10&seconds=180", ["Change every 0:10", "Practice for 180 minutes"]),
    ("minutes=9&seconds=180", ["Practice for 180 minutes"]),
    ("minutes=10&seconds=181", ["Change every 0:10"]),
    ("minutes=9&seconds=181", []),
  )
  tab = open_tab("/?leaders=60&followers=1&step=1&{timing}")
  expect tab.texts(css("#time-finding button")) == fixes
}

test "a trapped class isn't told to practice for longer" {
  expect finding(open_tab("/?followers=12&step=3&minutes=9")) == [
    "More time won't make everyone meet",
    "3",
    "24 of 96",
    "0–3",
    "In 9 minutes you fit 3 rounds of 3:00.",
  ]
}

test "a time per partner that's longer than the practice is one round" {
  expect finding(open_tab("/?minutes=1&seconds=1800")) == [
    "Practice ends 10 rounds before everyone has met",
    "1",
    "8 of 88",
    "0–1",
    "Practice is over before the first change.",
  ]
}
