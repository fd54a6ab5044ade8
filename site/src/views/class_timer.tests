// The countdown, the calls and the buttons that move the class along.
import random
import test_tabs { css, open_tab, wait }
import ./device { Device, QuietDevice }
import ./teaching { called, open_timer, round_shown, start_class, three_short_rounds, time_shown }

with test_tabs

test "the timer waits to be started, calls each change and then ends" {
  tab = open_timer(three_short_rounds)
  wait(1m)
  next = "Next: Followers move 2 places clockwise."
  expect time_shown(tab) == ["Round 1 of 3", "0:20"]
  expect called(tab) == ["F4, F8 and F11 sit out.", next]
  tab.click("Start")
  wait(21500ms)
  expect time_shown(tab) == ["Round 2 of 3", "0:19"]
  expect called(tab) == ["Change partners!", "Followers move 2 places clockwise."]
  expect tab.texts(css(".room .token.waiting")) == ["F2", "F6", "F9"]
  wait(25s)
  expect time_shown(tab) == ["Round 3 of 3", "0:14"]
  expect called(tab) == ["F4, F7 and F11 sit out.", "This is the last round."]
  expect tab.texts(css(".room .token.waiting")) == ["F4", "F7", "F11"]
  wait(1m)
  expect time_shown(tab) == ["Round 3 of 3", "0:00"]
  expect called(tab) == ["That's the last dance!", "Thank your partner."]
  tab.click("Start over")
  tab.click("Start it over")
  wait(1500ms)
  expect time_shown(tab) == ["Round 1 of 3", "0:19"]
}

test "a pause holds the time, and a skip gives the next round all of its own" {
  tab = start_class(three_short_rounds)
  wait(7s)
  tab.click("Pause")
  wait(10m)
  tab.click("Resume")
  wait(1s)
  expect time_shown(tab) == ["Round 1 of 3", "0:12"]
  tab.click("Skip ahead a round")
  expect time_shown(tab) == ["Round 2 of 3", "0:20"]
  tab.click("Go back a round")
  expect time_shown(tab) == ["Round 1 of 3", "0:20"]
}

test "the call to change is for five seconds, and not in the first round" {
  tab = start_class("?leaders=11&followers=8&minutes=1&seconds=20")
  expect called(tab) == ["L4, L8 and L11 sit out.", "Next: Leaders move 2 places clockwise."]
  wait(24s)
  expect called(tab) == ["Change partners!", "Leaders move 2 places clockwise."]
  wait(1s)
  expect called(tab)[0] == "L2, L6 and L9 sit out."
}

test "the page and the timer name nine who sit out, but only eight of ten" {
  (followers, call) = each(
    (11, "F2, F3, F4, F5, F7, F8, F9, F10 and F11 sit out."),
    (12, "F2, F3, F4, F5, F6, F8, F9, F10 and 2 others sit out."),
  )
  tab = open_timer("?leaders=2&followers={followers}&step=1")
  expect tab.texts(css(".stage .caption")) == [call] and called(tab)[0] == call
}

test "a class in which nobody can dance can't be run" {
  expect open_tab("/?leaders=0").is_disabled("Run the class")
}

test "the timer and its bar keep time while the tab is hidden" with Device = QuietDevice {} {
  tab = start_class(three_short_rounds)
  tab.hide()
  wait(45s)
  tab.show()
  wait(200ms)
  expect time_shown(tab) == ["Round 3 of 3", "0:15"]
  expect tab.attribute(css(".board progress"), "value") == "15"
}

test "going back a round doesn't call the dancers on to the next" {
  tab = start_class(three_short_rounds)
  wait(50s)
  tab.click("Go back a round")
  expect time_shown(tab) == ["Round 2 of 3", "0:20"]
  expect called(tab) == ["F2, F6 and F9 sit out.", "Next: Followers move 2 places clockwise."]
}

// Two long walks cost far less than many short ones, which would each have to open the page.
test "a change is called just as the class goes on a round, whatever is pressed" {
  set_time_limit(120s)
  tab = start_class("?leaders=1&followers=2&step=1&minutes=1&seconds=15")
  var dice = random.new(each(1, 2)), round = 1, came_from = 1
  for _ in 0..50 {
    match dice.below(7) {
      0 => tab.click(css(".buttons .primary"))
      1 | 2 => if round > 1 { tab.click("Go back a round") }
      3 => if time_shown(tab)[1] != "0:00" { tab.click("Skip ahead a round") }
      else => wait(1s * (1 + dice.below(12)))
    }

    if round_shown(tab) != round {
      came_from = round
      round = round_shown(tab)
    }

    is_starting = tab.is_visible("Pause") and time_shown(tab)[1] > "0:10"
    expect tab.is_visible("Change partners!") == (is_starting and round == came_from + 1)
  }
}

test "whichever suggestion was just taken, only the timer's own controls can be reached over it" {
  set_time_limit(120s)
  (step, suggestion) = each(
    (1, "Try it: 1 follower leads"),
    (1, "Change every 0:15"),
    (1, "Practice for 2 minutes"),
    (2, "Move 1 place instead"),
  )
  tab = open_tab("/?leaders=1&followers=4&minutes=1&seconds=20&step={step}")
  tab.click(suggestion)
  tab.click("Run the class")

  // The timer is modal, so the page is out of reach apart from what pops over it.
  expect tab.count(css(".timer:modal")) == 1
  expect tab.texts(css(":popover-open :is(a, button, input, select)")) == []
}
