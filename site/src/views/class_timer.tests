import random
import test_tabs { BrowserTab, css, open_tab, wait }
import ./device { QuietDevice }

with test_tabs

// Three rounds of twenty seconds.
fn open_timer() -> BrowserTab {
  tab = open_tab("/?minutes=1&seconds=20")
  tab.click("Run the class")
  tab
}

fn board(tab: BrowserTab) -> List<Text> { tab.texts(css(".board :is(h2, p)")) }

test "the timer waits to be started, calls each change and then ends" {
  tab = open_timer()
  wait(1m)
  next = "Next: Followers move 2 places clockwise."
  expect board(tab) == ["Round 1 of 3", "0:20", "F4, F8 and F11 sit out.", next]
  tab.click("Start")
  wait(21500ms)
  expect board(tab)
    == ["Round 2 of 3", "0:19", "Change partners!", "Followers move 2 places clockwise."]
  expect tab.texts(css(".room .token.waiting")) == ["F2", "F6", "F9"]
  wait(25s)
  expect board(tab)
    == ["Round 3 of 3", "0:14", "F4, F7 and F11 sit out.", "This is the last round."]
  expect tab.texts(css(".room .token.waiting")) == ["F4", "F7", "F11"]
  wait(1m)
  expect board(tab) == ["Round 3 of 3", "0:00", "That's the last dance!", "Thank your partner."]
  tab.click("Start over")
  tab.click("Start it over")
  wait(1500ms)
  expect board(tab)[..2] == ["Round 1 of 3", "0:19"]
}

test "a pause holds the time, and a skip gives the next round all of its own" {
  tab = open_timer()
  tab.click("Start")
  wait(7500ms)
  tab.click("Pause")
  wait(10m)
  tab.click("Resume")
  wait(1s)
  expect board(tab)[..2] == ["Round 1 of 3", "0:12"]
  tab.click("Skip ahead a round")
  expect board(tab)[..2] == ["Round 2 of 3", "0:20"]
  tab.click("Go back a round")
  expect board(tab)[..2] == ["Round 1 of 3", "0:20"]
}

test "a stray Escape doesn't end a class that's under way" {
  tab = open_timer()
  tab.click("Start")
  wait(2500ms)
  tab.press("escape")
  wait(3s)
  tab.click("Keep going")
  expect board(tab)[1] == "0:15"
  tab.click("Close the timer")
  tab.click("End it")
  expect board(tab) == []
  tab.click("Run the class")
  expect board(tab)[1] == "0:20"
  tab.press("escape")
  expect board(tab) == []
}

test "a stray Escape doesn't end a class that's paused" {
  tab = open_timer()
  tab.click("Start")
  wait(2500ms)
  tab.click("Pause")
  tab.press("escape")
  tab.click("Keep going")
  expect board(tab)[1] == "0:18" and tab.is_visible("Resume")
}

test "leaving the page is questioned while a class is running or paused, and only then" {
  (presses, is_asked): (List<Text>, Bool) = each(
    ([], false),
    (["Start"], true),
    (["Start", "Pause"], true),
    (["Start", "Skip ahead a round", "Skip ahead a round", "Skip ahead a round"], false),
  )
  tab = open_timer()
  for button in presses {
    tab.click(button)
    wait(1s)
  }

  tab.reload()
  expect tab.browser_messages() == if is_asked { ["Leave site?"] } else { [] }
}

test "the call to change is for five seconds, and not in the first round" {
  tab = open_tab("/?leaders=11&followers=8&minutes=1&seconds=20")
  tab.click("Run the class")
  tab.click("Start")
  wait(500ms)
  expect board(tab)[2..] == ["L4, L8 and L11 sit out.", "Next: Leaders move 2 places clockwise."]
  wait(24s)
  expect board(tab)[2..] == ["Change partners!", "Leaders move 2 places clockwise."]
  wait(1s)
  expect board(tab)[2] == "L2, L6 and L9 sit out."
}

test "a class in which nobody can dance can't be run" {
  expect open_tab("/?leaders=0").is_disabled("Run the class")
}

test "the bell rings once at each change and at the end, unless it's off"
    with Device = QuietDevice {} {
  tab = open_timer()
  tab.click("Start")

  // A browser keeps the bell silent unless it was made ready during a press.
  expect Device.prepare_bell.calls.size == 1
  wait(19s)
  expect Device.ring_bell.calls.size == 0
  wait(1m)
  expect Device.ring_bell.calls.map(call => call.args.is_final) == [false, false, true]
  tab.click("Ring at each change")
  tab.click("Start over")
  tab.click("Start it over")
  wait(2m)
  expect Device.ring_bell.calls.size == 3
}

test "entries and picks don't move the bell, or add one" with Device = QuietDevice {} {
  tab = open_timer()
  tab.click("Start")
  wait(500ms)
  for rung in 0..2 {
    wait(19s)
    tab.click("Arrive or leave")
    tab.click("A leader arrives")
    tab.click("A follower arrives")
    tab.click("Take back: F12 arrives")
    tab.type("New circle's step", "5")
    expect board(tab)[..2] == ["Round {rung + 1} of 3", "0:01"]
    expect Device.ring_bell.calls.size == rung
    wait(1s)
    expect Device.ring_bell.calls.size == rung + 1
  }

  wait(1m)
  expect Device.ring_bell.calls.map(call => call.args.is_final) == [false, false, true]
}

// The model keeps its own count of the time danced. Each press comes just before a round's end or
// just after it, when the timer may not have looked at the clock yet.
test "each round that runs out rings once, whatever is pressed around its end"
    with Device = QuietDevice {} {
  set_time_limit(120s)
  tab = open_tab("/?leaders=1&followers=2&step=1&minutes=10&seconds=10")
  tab.click("Run the class")
  tab.click("Start")
  var dice = random.new(each(1, 2)), elapsed_ms = 0, ended = 0
  for _ in 0..25 {
    pressed_at_ms = (elapsed_ms / 10_000 + 1) * 10_000 - 150 + dice.below(300)
    wait(Duration.from_ms(max(pressed_at_ms - elapsed_ms, 0)))
    elapsed_ms = max(pressed_at_ms, elapsed_ms)
    if elapsed_ms % 10_000 < 150 { ended += 1 }
    shown = round_shown(tab)
    match dice.below(5) {
      0 if shown > 1 => {
        tab.click("Go back a round")
        elapsed_ms = (shown - 2) * 10_000
      }
      1 => {
        tab.click("Skip ahead a round")
        elapsed_ms = shown * 10_000
      }
      2 => tab.click(if tab.is_visible(css(".so-far")) { "Circle" } else { "So far" })
      else => {
        tab.click("Pause")
        expect Device.ring_bell.calls.size == ended
        wait(Duration.from_ms(dice.below(8000)))
        tab.click("Resume")
      }
    }

    expect Device.ring_bell.calls.size == ended
  }
}

fn is_kept_awake() -> Bool { Device.keep_awake.calls.last()?.args.is_wanted else false }

test "the screen is kept on only while the timer runs" with Device = QuietDevice {} {
  tab = open_timer()
  expect not is_kept_awake()
  tab.click("Start")
  expect is_kept_awake()
  wait(1s)
  tab.click("Pause")
  expect not is_kept_awake()
  tab.click("Resume")
  tab.click("Close the timer")
  tab.click("End it")
  expect not is_kept_awake()
}

test "the screen is asked for again when the tab comes back, and let go at the end"
    with Device = QuietDevice {} {
  tab = open_timer()
  tab.click("Start")
  tab.hide()
  asked = Device.keep_awake.calls.size
  tab.show()
  expect Device.keep_awake.calls.size == asked + 1 and is_kept_awake()
  wait(61s)
  expect not is_kept_awake()
}

test "the timer and its bar keep time while the tab is hidden" with Device = QuietDevice {} {
  tab = open_timer()
  tab.click("Start")
  tab.hide()
  wait(45500ms)
  tab.show()
  wait(200ms)
  expect board(tab)[..2] == ["Round 3 of 3", "0:15"]
  expect tab.attribute(css(".board progress"), "value") == "15"
}

test "going back a round doesn't call the dancers on to the next" {
  tab = open_timer()
  tab.click("Start")
  wait(50s)
  tab.click("Go back a round")
  expect board(tab) == [
    "Round 2 of 3",
    "0:20",
    "F2, F6 and F9 sit out.",
    "Next: Followers move 2 places clockwise.",
  ]
}

fn round_shown(tab: BrowserTab) -> Int {
  board(tab)[0].words().list()[1].to_int() else panic("the heading has the round's number")
}

// Two long walks cost far less than many short ones, which would each have to open the page.
test "a change is called just as the class goes on a round, whatever is pressed" {
  set_time_limit(120s)
  tab = open_tab("/?leaders=1&followers=2&step=1&minutes=1&seconds=15")
  tab.click("Run the class")
  tab.click("Start")
  var dice = random.new(each(1, 2)), round = 1, came_from = 1
  for _ in 0..50 {
    match dice.below(7) {
      0 => tab.click(css(".buttons .primary"))
      1 | 2 => if round > 1 { tab.click("Go back a round") }
      3 => if board(tab)[1] != "0:00" { tab.click("Skip ahead a round") }
      else => wait(1s * (1 + dice.below(12)))
    }

    if round_shown(tab) != round {
      came_from = round
      round = round_shown(tab)
    }

    is_starting = tab.is_visible("Pause") and board(tab)[1] > "0:10"
    expect tab.is_visible("Change partners!") == (is_starting and round == came_from + 1)
  }
}

test "whichever suggestion was just taken, only the timer's own controls can be reached over it" {
  set_time_limit(120s)
  (step, suggestion) = each(
    (1, "Try it: 1 follower leads"),
    (1, "Change every 0:15"),
    (1, "Practice for 2 minutes"),
    (2, "Move 1 place instead"),
  )
  tab = open_tab("/?leaders=1&followers=4&minutes=1&seconds=20&step={step}")
  tab.click(suggestion)
  tab.click("Run the class")

  // The timer is modal, so the page is out of reach apart from what pops over it.
  expect tab.count(css(".timer:modal")) == 1
  expect tab.texts(css(":popover-open :is(a, button, input, select)")) == []
}

// A link to a part of the page lets Back change the address without loading the page again.
test "going Back to another class ends the timer, and doesn't change the class in it"
    with Device = QuietDevice {} {
  set_time_limit(120s)
  field = each("Leaders", "Time per partner")
  presses: List<Text> = each([], ["Start"], ["Start", "Pause"])
  tab = open_tab("/?leaders=1&followers=3")
  tab.visit("/?leaders=1&followers=3#cards")
  tab.click("{field}: more")
  tab.click("Run the class")
  for button in presses {
    tab.click(button)
    wait(1s)
  }

  // This says yes to "Leave anyway?".
  tab.set_allowed(:dialogs, true)
  tab.back()
  expect board(tab) == [] and not is_kept_awake()
  expect tab.value("Leaders") == "1" and tab.value("Time per partner") == "3:00"
}

test "a class that's under way asks for its sound at each press, and on each return to the tab"
    with Device = QuietDevice {} {
  set_time_limit(120s)
  tab = open_timer()
  tab.click("Start")
  wait(21s)
  if each(false, true) { tab.click("Pause") }
  for control in [
    "Skip ahead a round",
    "Ring at each change",
    "Arrive or leave",
    "Close the timer",
    "Keep going",
    "Go back a round",
    "A leader arrives",
    "Take back: L9 arrives",
    css(".buttons .primary"),
  ] {
    asked = Device.prepare_bell.calls.size
    tab.hide()
    expect Device.prepare_bell.calls.size == asked
    tab.show()
    expect Device.prepare_bell.calls.size == asked + 1
    tab.click(control)
    expect Device.prepare_bell.calls.size == asked + 2
  }
}

test "a return to the tab asks for no sound before a class or after it"
    with Device = QuietDevice {} {
  tab = open_timer()
  if each(false, true) {
    tab.click("Start")
    wait(61s)
  }

  asked = Device.prepare_bell.calls.size
  tab.hide()
  tab.show()
  expect Device.prepare_bell.calls.size == asked
}

test "eight Escapes in a row ask and dismiss by turns, while the class runs on" {
  tab = open_tab("/")
  tab.click("Run the class")
  tab.click("Start")
  wait(500ms)
  for press in 1..=8 {
    tab.press("escape")
    wait(1s)
    expect tab.is_visible("End the class?") == (press % 2 == 1)
  }

  expect board(tab)[..2] == ["Round 1 of 10", "2:52"]
}

test "Escape always asks or dismisses, however it's mixed with clicks, running or paused" {
  set_time_limit(120s)
  tab = open_tab("/?leaders=1&followers=2")
  tab.click("Run the class")
  tab.click("Start")
  wait(1s)
  var dice = random.new(each(1, 2)), is_asking = false, is_running = true
  for _ in 0..50 {
    is_click = dice.below(6) == 0
    if is_click and not is_asking and dice.below(2) == 0 {
      tab.click(if is_running { "Pause" } else { "Resume" })
      is_running = not is_running
    } else {
      if is_click {
        tab.click(if is_asking { "Keep going" } else { "Close the timer" })
      } else {
        tab.press("escape")
      }

      is_asking = not is_asking
    }

    expect tab.is_visible("End the class?") == is_asking
    expect tab.texts(css(".timer:modal .buttons .primary"))
      == [if is_running { "Pause" } else { "Resume" }]
  }

  // Once the timer has gone, Escape is the fields' again.
  if not is_asking { tab.press("escape") }
  tab.click("End it")
  tab.type("Leaders", "many")
  tab.press("escape")
  expect tab.value("Leaders") == "1"
}
