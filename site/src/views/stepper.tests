import test_tabs { open_tab, role }

with test_tabs

test "a number that's too large is explained, and leaves the class as it was" {
  tab = open_tab("/")
  tab.type("Followers", "100")
  tab.focus("Leaders")
  expect tab.texts(role(:alert)) == ["Enter a whole number from 0 to 60. Still using 11."]
  tab.click("Followers: more")
  expect tab.value("Followers") == "12" and tab.count(role(:alert)) == 0
}

test "each field takes its limits, and refuses what's just past them" {
  (label, too_low, low, high, too_high) = each(
    ("Leaders", "-1", "0", "60", "61"),
    ("Followers", "-1", "0", "60", "61"),
    ("Practice time", "0", "1", "180", "181"),
    ("Time per partner", "0:09", "0:10", "30:00", "30:01"),
    ("Places to move", "0", "1", "60", "61"),
  )
  tab = open_tab("/?leaders=1&followers=2")
  for (limit, past, button) in [(low, too_low, "less"), (high, too_high, "more")] {
    tab.type(label, limit)
    tab.press("enter")
    expect tab.count(role(:alert)) == 0 and tab.is_disabled("{label}: {button}")
    tab.type(label, past)
    expect tab.texts(role(:alert)).join("").ends_with("from {low} to {high}. Still using {limit}.")
  }
}

test "a number that's mistyped key by key doesn't leave one that it passed through" {
  tab = open_tab("/")
  for text in ["1", "10", "100"] { tab.type("Followers", text) }
  tab.reload()
  expect tab.value("Followers") == "11"
}

test "Escape gives up on a field that was left blank" {
  tab = open_tab("/")
  tab.type("Time per partner", "")
  expect tab.texts(role(:alert)) == ["Enter a time from 0:10 to 30:00. Still using 3:00."]
  tab.press("escape")
  expect tab.value("Time per partner") == "3:00"
}

test "a time is tidied when it's entered, and nudged to a quarter of a minute" {
  tab = open_tab("/")
  tab.type("Time per partner", "2.2")
  tab.press("enter")
  expect tab.value("Time per partner") == "2:12"
  tab.press("up")
  expect tab.value("Time per partner") == "2:15"
  tab.type("Time per partner", "0:20")
  tab.click("Time per partner: less")
  tab.click("Time per partner: less")
  expect tab.value("Time per partner") == "0:10" and tab.is_disabled("Time per partner: less")
}

test "a time with two digits after a point is refused, typed key by key, with a hint to use a colon" {
  text: Text = each("2.30", "2,30", "1.75")
  tab = open_tab("/")
  for length in 1..=text.size { tab.type("Time per partner", text.first_bytes(length)) }
  tab.press("enter")
  expect tab.attribute("Time per partner", "aria-invalid") == "true"
  expect tab.texts(role(:alert))
    == ["Write minutes and seconds with a colon, as in 2:30. Still using 3:00."]
  tab.reload()
  expect tab.value("Time per partner") == "3:00"
}

test "a time with a colon, or with one digit after a point, is taken" {
  tab = open_tab("/")
  for (text, time) in [("2.5", "2:30"), ("2.3", "2:18"), ("2:30", "2:30"), ("30", "30:00")] {
    tab.type("Time per partner", text)
    tab.press("enter")
    expect tab.value("Time per partner") == time and tab.count(role(:alert)) == 0
  }
}

test "a field that isn't a time doesn't ask for a colon" {
  tab = open_tab("/")
  tab.type("Practice time", "2.30")
  expect tab.texts(role(:alert)) == ["Enter a whole number from 1 to 180. Still using 30."]
}
