import test_tabs { open_tab, role }

with test_tabs

test "a number that's too large is explained, and leaves the class as it was" {
  tab = open_tab("/")
  tab.type("Followers", "100")
  tab.focus("Leaders")
  expect tab.texts(role(:alert)) == ["Enter a whole number from 0 to 60. Still using 11."]
  tab.click("Followers: more")
  expect tab.value("Followers") == "12" and tab.count(role(:alert)) == 0
}

test "Escape gives up on a field that was left blank" {
  tab = open_tab("/")
  tab.type("Time per partner", "")
  expect tab.texts(role(:alert)) == ["Enter a time from 0:10 to 30:00. Still using 3:00."]
  tab.press("escape")
  expect tab.value("Time per partner") == "3:00"
}

test "a time is tidied when it's entered, and nudged to a quarter of a minute" {
  tab = open_tab("/")
  tab.type("Time per partner", "2.2")
  tab.press("enter")
  expect tab.value("Time per partner") == "2:12"
  tab.press("up")
  expect tab.value("Time per partner") == "2:15"
  tab.type("Time per partner", "0:20")
  tab.click("Time per partner: less")
  tab.click("Time per partner: less")
  expect tab.value("Time per partner") == "0:10" and tab.is_disabled("Time per partner: less")
}
