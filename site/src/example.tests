// README.md's example, step by step.
import test_tabs { css, open_tab, wait }
import ./views/teaching { called, enter, listed, pane_shown, rows, time_shown }

test "the example in README.md runs as shown" with test_tabs {
  set_time_limit(120s)
  tab = open_tab("/")
  expect tab.is_visible("Complete: every leader meets every follower")
  tab.click("Followers: more")
  expect tab.is_visible("Trapped in 2 small loops")
  tab.click("Move 1 place instead")
  expect tab.is_visible("Complete: every leader meets every follower")
  expect tab.is_visible("Practice ends 2 rounds before everyone has met")
  tab.click("Change every 2:30")
  expect tab.is_visible("There's time for everyone to meet, by round 12")
  expect tab.address() == "/?leaders=8&followers=12&minutes=30&seconds=150&step=1"

  tab.click("Run the class")
  tab.click("Start")
  expect time_shown(tab) == ["Round 1 of 12", "2:30"]
  expect called(tab)[0] == "F3, F6, F9 and F12 sit out."
  enter(tab, "A leader arrives")
  expect listed(tab) == ["L9 arrives in round 2"]
  wait(151s)
  expect called(tab) == ["Change partners!", "New circle: L9 joins. F12 and L1 start at the top."]
  expect pane_shown(tab) == "Circle"
  tab.click("So far")
  expect rows(tab).has("L9 1 0 1")
  tab.click("Close the timer")
  tab.click("End it")
  expect tab.count(css(".timer")) == 0 and tab.value("Leaders") == "8"
}
