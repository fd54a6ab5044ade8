// The ways out of the timer: its own button, Escape, leaving the page and going Back.
import random
import test_tabs { css, open_tab, wait }
import ./device { Device, QuietDevice, bells_rung, is_kept_awake }
import ./teaching {
  drawn_at_top, enter, open_timer, pane_shown, skip_ahead, start_class, three_short_rounds,
  time_shown,
}

with test_tabs

test "a stray Escape doesn't end a class that's under way" {
  tab = start_class(three_short_rounds)
  wait(2s)
  tab.press("escape")
  wait(3s)
  tab.click("Keep going")
  expect time_shown(tab)[1] == "0:15"
  tab.click("Close the timer")
  tab.click("End it")
  expect time_shown(tab) == []
  tab.click("Run the class")
  expect time_shown(tab)[1] == "0:20"
  tab.press("escape")
  expect time_shown(tab) == []
}

test "a stray Escape doesn't end a class that's paused" {
  tab = start_class(three_short_rounds)
  wait(2s)
  tab.click("Pause")
  tab.press("escape")
  tab.click("Keep going")
  expect time_shown(tab)[1] == "0:18" and tab.is_visible("Resume")
}

test "the class goes on into a new circle behind a question that's left unanswered"
    with Device = QuietDevice {} {
  set_time_limit(120s)
  tab = start_class("")
  enter(tab, "A leader arrives")
  tab.click("Close the timer")
  wait(3m)
  expect bells_rung() == [false] and tab.is_visible("End the class?")
  tab.click("Keep going")
  expect time_shown(tab) == ["Round 2 of 10", "3:00"] and tab.is_visible("Pause")
  expect pane_shown(tab) == "Circle" and drawn_at_top(tab) == ["F8", "L1"]
  expect bells_rung() == [false]
}

test "eight Escapes in a row ask and dismiss by turns, while the class runs on" {
  tab = start_class("")
  for press in 1..=8 {
    tab.press("escape")
    wait(1s)
    expect tab.is_visible("End the class?") == (press % 2 == 1)
  }

  expect time_shown(tab) == ["Round 1 of 10", "2:52"]
}

test "Escape always asks or dismisses, however it's mixed with clicks, running or paused" {
  set_time_limit(120s)
  tab = start_class("?leaders=1&followers=2")
  var dice = random.new(each(1, 2)), is_asking = false, is_running = true
  for _ in 0..50 {
    is_click = dice.below(6) == 0
    if is_click and not is_asking and dice.below(2) == 0 {
      tab.click(if is_running { "Pause" } else { "Resume" })
      is_running = not is_running
    } else {
      if is_click {
        tab.click(if is_asking { "Keep going" } else { "Close the timer" })
      } else {
        tab.press("escape")
      }

      is_asking = not is_asking
    }

    expect tab.is_visible("End the class?") == is_asking
    expect tab.texts(css(".timer:modal .buttons .primary"))
      == [if is_running { "Pause" } else { "Resume" }]
  }

  // Once the timer has gone, Escape is the fields' again.
  if not is_asking { tab.press("escape") }
  tab.click("End it")
  tab.type("Leaders", "many")
  tab.press("escape")
  expect tab.value("Leaders") == "1"
}

test "leaving the page is questioned while a class is running or paused, and only then" {
  (presses, is_asked): (List<Text>, Bool) = each(
    ([], false),
    (["Start"], true),
    (["Start", "Pause"], true),
    (["Start", "Skip ahead a round", "Skip ahead a round", "Skip ahead a round"], false),
  )
  tab = open_timer(three_short_rounds)
  for button in presses {
    tab.click(button)
    wait(1s)
  }

  tab.reload()
  expect tab.browser_messages() == if is_asked { ["Leave site?"] } else { [] }
}

// A link to a part of the page lets Back change the address without loading the page again.
test "going Back to another class ends the timer, and doesn't change the class in it"
    with Device = QuietDevice {} {
  set_time_limit(120s)
  field = each("Leaders", "Time per partner")
  presses: List<Text> = each([], ["Start"], ["Start", "Pause"])
  tab = open_tab("/?leaders=1&followers=3")
  tab.visit("/?leaders=1&followers=3#cards")
  tab.click("{field}: more")
  tab.click("Run the class")
  for button in presses {
    tab.click(button)
    wait(1s)
  }

  // This says yes to "Leave anyway?".
  tab.set_allowed(:dialogs, true)
  tab.back()
  expect time_shown(tab) == [] and not is_kept_awake()
  expect tab.value("Leaders") == "1" and tab.value("Time per partner") == "3:00"
}

test "going Back closes the timer, though the other class would be past this one's last round" {
  tab = open_tab("/?leaders=1&followers=2&minutes=6&seconds=10")
  tab.visit("/?leaders=1&followers=2&minutes=6&seconds=10#cards")
  tab.type("Time per partner", "3:00")
  tab.click("Run the class")
  tab.click("Start")
  enter(tab, "A leader arrives")
  skip_ahead(tab, 1)
  tab.set_allowed(:dialogs, true)
  tab.back()
  expect time_shown(tab) == [] and tab.value("Time per partner") == "0:10"
}
