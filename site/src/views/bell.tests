// When the bell rings, and when the timer asks for its sound.
import random
import test_tabs { css, wait }
import ./device { QuietDevice, bells_rung }
import ./teaching {
  called, enter, go_back, open_timer, pick, reasons, round_shown, skip_ahead, start_class,
  three_short_rounds, time_shown,
}

with test_tabs
with Device = QuietDevice {}

test "the bell rings once at each change and at the end, unless it's off" {
  tab = open_timer(three_short_rounds)
  tab.click("Start")

  // A browser keeps the bell silent unless it was made ready during a press.
  expect Device.prepare_bell.calls.size == 1
  wait(19s)
  expect Device.ring_bell.calls.size == 0
  wait(1m)
  expect bells_rung() == [false, false, true]
  tab.click("Ring at each change")
  tab.click("Start over")
  tab.click("Start it over")
  wait(2m)
  expect Device.ring_bell.calls.size == 3
}

test "entries and picks don't move the bell, or add one" {
  tab = start_class(three_short_rounds)
  for rung in 0..2 {
    wait(19s)
    enter(tab, "A leader arrives")
    enter(tab, "A follower arrives")
    tab.click("Take back: F12 arrives")
    pick(tab, 5)
    expect time_shown(tab) == ["Round {rung + 1} of 3", "0:01"]
    expect Device.ring_bell.calls.size == rung
    wait(1s)
    expect Device.ring_bell.calls.size == rung + 1
  }

  wait(1m)
  expect bells_rung() == [false, false, true]
}

test "going back from the end runs round 2 of 3 again, and neither that nor skipping rings" {
  set_time_limit(120s)
  tab = start_class("?minutes=10")
  wait(9m)
  expect time_shown(tab) == ["Round 3 of 3", "0:00"] and bells_rung() == [false, false, true]
  go_back(tab, 1)
  expect time_shown(tab) == ["Round 2 of 3", "3:00"] and tab.is_visible("Pause")
  expect called(tab) == ["F2, F6 and F9 sit out.", "Next: Followers move 2 places clockwise."]
  wait(1500ms)
  expect time_shown(tab) == ["Round 2 of 3", "2:59"]
  skip_ahead(tab, 2)
  tab.click("Close the timer")
  wait(1s)
  expect tab.count(css("dialog:modal")) == 0 and bells_rung() == [false, false, true]
}

test "a practice that's shorter than the time per partner is one round, with one bell" {
  set_time_limit(120s)
  tab = start_class("?minutes=2")
  expect time_shown(tab) == ["Round 1 of 1", "2:00"] and called(tab)[1] == "This is the last round."
  tab.click("Arrive or leave")
  expect reasons(tab) == ["This is the last round, so nothing more can be entered."]
  wait(119s)
  expect bells_rung() == []
  wait(1s)
  expect bells_rung() == [true]
}

// The model keeps its own count of the time danced. Each press comes just before a round's end or
// just after it, when the timer may not have looked at the clock yet.
test "each round that runs out rings once, whatever is pressed around its end" {
  set_time_limit(120s)
  tab = start_class("?leaders=1&followers=2&step=1&minutes=10&seconds=10")
  var dice = random.new(each(1, 2)), elapsed_ms = 500, ended = 0
  for _ in 0..25 {
    pressed_at_ms = (elapsed_ms / 10_000 + 1) * 10_000 - 150 + dice.below(300)
    wait(Duration.from_ms(max(pressed_at_ms - elapsed_ms, 0)))
    elapsed_ms = max(pressed_at_ms, elapsed_ms)
    if elapsed_ms % 10_000 < 150 { ended += 1 }
    shown = round_shown(tab)
    match dice.below(5) {
      0 if shown > 1 => {
        tab.click("Go back a round")
        elapsed_ms = (shown - 2) * 10_000
      }
      1 => {
        tab.click("Skip ahead a round")
        elapsed_ms = shown * 10_000
      }
      2 => tab.click(if tab.is_visible(css(".so-far")) { "Circle" } else { "So far" })
      else => {
        tab.click("Pause")
        expect Device.ring_bell.calls.size == ended
        wait(Duration.from_ms(dice.below(8000)))
        tab.click("Resume")
      }
    }

    expect Device.ring_bell.calls.size == ended
  }
}

test "a class that's under way asks for its sound at each press, and on each return to the tab" {
  set_time_limit(120s)
  tab = start_class(three_short_rounds)
  wait(21s)
  if each(false, true) { tab.click("Pause") }
  for control in [
    "Skip ahead a round",
    "Ring at each change",
    "Arrive or leave",
    "Close the timer",
    "Keep going",
    "Go back a round",
    "A leader arrives",
    "Take back: L9 arrives",
    css(".buttons .primary"),
  ] {
    asked = Device.prepare_bell.calls.size
    tab.hide()
    expect Device.prepare_bell.calls.size == asked
    tab.show()
    expect Device.prepare_bell.calls.size == asked + 1
    tab.click(control)
    expect Device.prepare_bell.calls.size == asked + 2
  }
}

test "a return to the tab asks for no sound before a class or after it" {
  tab = open_timer(three_short_rounds)
  if each(false, true) {
    tab.click("Start")
    wait(61s)
  }

  asked = Device.prepare_bell.calls.size
  tab.hide()
  tab.show()
  expect Device.prepare_bell.calls.size == asked
}
