// When the timer switches from one of its tabs to another by itself.
import test_tabs { BrowserTab, css, wait }
import ./device { Device, QuietDevice }
import ./teaching { called, enter, go_back, pane_shown, pick, skip_ahead, start_class, time_shown }

with test_tabs

test "the circle is shown as a new one begins, and not at any other change" {
  set_time_limit(120s)
  tab = start_class("")
  skip_ahead(tab, 2)
  enter(tab, "A leader arrives")
  wait(179s)
  expect pane_shown(tab) == "Arrive or leave"
  wait(2s)
  expect time_shown(tab)[0] == "Round 4 of 10" and pane_shown(tab) == "Circle"
  expect tab.count(css(".room .token")) == 20 and tab.is_focused(css(".room .pane"))
  tab.click("Arrive or leave")
  wait(180s)
  expect time_shown(tab)[0] == "Round 5 of 10" and pane_shown(tab) == "Arrive or leave"
}

test "skipping into a new circle shows it, but not in place of So far, and going back doesn't" {
  set_time_limit(120s)
  tab = start_class("?leaders=1&followers=2")
  tab.click("Pause")
  enter(tab, "A leader arrives")
  skip_ahead(tab, 1)
  expect pane_shown(tab) == "Circle"
  tab.click("Arrive or leave")
  for button in ["Skip ahead a round", "Go back a round", "Go back a round"] {
    tab.click(button)
    expect pane_shown(tab) == "Arrive or leave"
  }

  tab.click("So far")
  skip_ahead(tab, 1)
  expect pane_shown(tab) == "So far"
}

// Round 2 has a new circle, and has begun by the clock. The pause puts the timer's next look at the
// clock a moment after that, so with a QuietDevice it still shows round 1.
fn just_after_a_change(pane: Str) -> BrowserTab {
  tab = start_class("?leaders=2&followers=3&step=1&minutes=1&seconds=10")
  enter(tab, "A leader arrives")
  tab.click("Pause")
  tab.click("Resume")
  tab.click(pane)
  wait(9520ms)
  expect time_shown(tab) == ["Round 1 of 6", "0:01"]
  tab
}

test "a press that finds a new circle has begun shows it, unless that would hide a refusal"
    with Device = QuietDevice {} {
  set_time_limit(120s)
  (button, pane) = each(
    ("Pause", "Circle"),
    ("A follower arrives", "Circle"),
    ("Take back: L3 arrives", "Arrive or leave"),
  )
  tab = just_after_a_change("Arrive or leave")
  tab.click(button)
  wait(1s)
  expect time_shown(tab)[0] == "Round 2 of 6" and pane_shown(tab) == pane
}

test "going back switches no tab, even if that press finds a new circle has begun"
    with Device = QuietDevice {} {
  set_time_limit(120s)
  tab = start_class("?leaders=2&followers=3&step=1&minutes=1&seconds=10")
  skip_ahead(tab, 1)
  enter(tab, "A leader arrives")

  // Round 3 has begun by the clock, but the timer hasn't looked at that yet.
  wait(10_020ms)
  expect time_shown(tab) == ["Round 2 of 6", "0:01"]
  go_back(tab, 1)
  expect time_shown(tab)[0] == "Round 1 of 6" and pane_shown(tab) == "Arrive or leave"
}

test "Arrive or leave stays if it's opened just after a new circle has begun"
    with Device = QuietDevice {} {
  set_time_limit(120s)
  tab = just_after_a_change("Circle")
  tab.click("Arrive or leave")
  wait(1s)
  expect time_shown(tab)[0] == "Round 2 of 6" and pane_shown(tab) == "Arrive or leave"
}

test "a pick that comes just too late is refused, with its reason in sight"
    with Device = QuietDevice {} {
  set_time_limit(120s)
  tab = just_after_a_change("Arrive or leave")
  pick(tab, 2)
  wait(6s)
  expect tab.is_visible("The round has changed, so it's too late to pick that circle's step.")
  expect called(tab)[2] == "Next: Followers move 1 place clockwise."
}
