import test_tabs { BrowserTab, css, wait }
import ./teaching {
  called, drawn, drawn_at_top, enter, go_back, pane_shown, pick, reasons, skip_ahead, start_class,
  time_shown,
}

with test_tabs

const picker = "New circle's step"

fn step_shown(tab: BrowserTab) -> Text? {
  expect pane_shown(tab) == "Arrive or leave"
  if tab.is_visible(picker) { tab.value(picker) } else { none }
}

fn note(tab: BrowserTab) -> Text { tab.texts(css(".step-picker p")).join("") }

// In round 3 of the salsa class, a leader is due and the teacher has picked 3.
fn salsa_with_a_pick() -> BrowserTab {
  tab = start_class("")
  tab.click("Pause")
  skip_ahead(tab, 2)
  enter(tab, "A leader arrives")
  pick(tab, 3)
  tab
}

test "a picked step gets its own couple at the top, and is the one that's called and danced" {
  set_time_limit(120s)
  tab = start_class("")
  skip_ahead(tab, 2)
  tab.click("Arrive or leave")
  expect step_shown(tab) is none
  wait(10500ms)
  enter(tab, "A leader arrives")
  expect step_shown(tab) == "2"
  expect called(tab)[1] == "Next: A new circle. L9 joins. F4 and L1 start at the top."
  pick(tab, 3)
  news = "L9 joins. F7 and L1 start at the top."
  expect step_shown(tab) == "3" and note(tab) == "" and tab.address() == "/"
  expect called(tab) == ["F4, F7 and F11 sit out.", "Next: A new circle. {news}"]
  tab.click("Circle")
  expect drawn(tab, ".waiting") == ["F4", "F7", "F11"]
  wait(2s)
  expect time_shown(tab) == ["Round 3 of 10", "2:48"]
  wait(178s)
  step = "Followers move 3 places clockwise."
  expect called(tab) == ["F1 and F6 sit out.", "New circle: {news}", "Next: {step}"]
  expect drawn_at_top(tab) == ["F7", "L1"]
  tab.click("Arrive or leave")
  expect step_shown(tab) is none
  skip_ahead(tab, 1)
  tab.click("Circle")
  expect called(tab) == ["Change partners!", step] and drawn_at_top(tab) == ["F4", "L1"]
  expect tab.address() == "/" and tab.value("Places to move") == "2"
}

test "a pick stays through other entries, and goes with the last of them" {
  set_time_limit(120s)
  tab = salsa_with_a_pick()
  enter(tab, "L2 leaves")
  expect step_shown(tab) == "3"
  skip_ahead(tab, 1)
  expect drawn_at_top(tab) == ["F7", "L1"] and drawn(tab, ".waiting") == ["F3", "F6", "F10"]
  go_back(tab, 1)
  tab.click("Arrive or leave")
  expect step_shown(tab) == "3"
  tab.click("Take back: L9 arrives")
  expect step_shown(tab) == "3"
  tab.click("Take back: L2 leaves")
  expect step_shown(tab) is none
  skip_ahead(tab, 1)
  expect called(tab) == ["F2, F5 and F9 sit out.", "Next: Followers move 2 places clockwise."]
  go_back(tab, 1)
  enter(tab, "A leader arrives")
  expect step_shown(tab) == "2"
}

test "a planned trap is danced until there's a new circle, whose step is complete and no pick" {
  set_time_limit(120s)
  tab = start_class("?followers=12&step=3")
  skip_ahead(tab, 2)
  expect called(tab) == ["Change partners!", "Followers move 3 places clockwise."]
  enter(tab, "L1 leaves")
  expect step_shown(tab) == "1" and note(tab) == ""
  skip_ahead(tab, 1)
  wait(6s)
  expect time_shown(tab)[0] == "Round 4 of 10" and drawn_at_top(tab) == ["F6", "L2"]
  expect called(tab)[..2]
    == ["F1, F3, F5, F8 and F10 sit out.", "New circle: L1 leaves. F6 and L2 start at the top."]
}

test "a later circle gets its step from the plan" {
  set_time_limit(120s)
  tab = start_class("")
  tab.click("Pause")
  skip_ahead(tab, 3)
  enter(tab, "L1 leaves")
  pick(tab, 1)
  skip_ahead(tab, 1)
  expect drawn_at_top(tab) == ["F9", "L2"]
  skip_ahead(tab, 1)
  expect called(tab)[0] == "F2, F5, F7 and F10 sit out."
  skip_ahead(tab, 1)
  enter(tab, "L1 comes back")
  expect step_shown(tab) == "2"
  skip_ahead(tab, 1)
  expect drawn_at_top(tab) == ["F4", "L1"]
  skip_ahead(tab, 1)
  expect called(tab)[0] == "F1, F5 and F9 sit out."
}

fn expect_the_leaders_to_move_two(tab: BrowserTab) {
  skip_ahead(tab, 1)
  expect called(tab) == [
    "L3 sits out.",
    "New circle: L5 joins. L4 and F1 start at the top.",
    "Next: Leaders move 2 places clockwise.",
  ]
  skip_ahead(tab, 1)
  expect called(tab)[0] == "L1 sits out."
}

test "going back keeps a pick, and starting over drops it" {
  set_time_limit(120s)
  tab = start_class("?leaders=4&followers=4&step=1&minutes=18")
  tab.click("Pause")
  skip_ahead(tab, 1)
  enter(tab, "A leader arrives")
  pick(tab, 2)
  expect_the_leaders_to_move_two(tab)
  go_back(tab, 3)
  tab.click("Arrive or leave")
  expect step_shown(tab) is none
  expect reasons(tab)
    == ["Nothing can be entered or taken back until round 2, since an entry is due in round 3."]
  skip_ahead(tab, 1)
  expect_the_leaders_to_move_two(tab)
  skip_ahead(tab, 3)
  tab.click("Start over")
  tab.click("Start it over")
  skip_ahead(tab, 1)
  enter(tab, "A leader arrives")
  expect step_shown(tab) == "1"
  skip_ahead(tab, 1)
  expect drawn_at_top(tab) == ["F1", "L5"]
}

test "the steps run from 1 to 60, even past a lap" {
  set_time_limit(120s)
  tab = start_class("?leaders=59&followers=60&step=7&minutes=180&seconds=10")
  tab.click("Pause")
  enter(tab, "F1 leaves")
  steps = tab.texts(css(".step-picker option")).map(text => text.cut(' ').0.to_int())
  expect steps == List.filled_by(60, index => some(index + 1))
  pick(tab, 60)
  skip_ahead(tab, 1)
  expect called(tab)[1..] == [
    "New circle: F1 leaves. F2 and L1 start at the top.",
    "Next: Followers move 60 places clockwise.",
  ]
  skip_ahead(tab, 1)
  expect drawn_at_top(tab) == ["F60", "L1"]
}

test "a step is shown but can't be changed while an entry is due after its circle" {
  set_time_limit(120s)
  tab = salsa_with_a_pick()
  expect not tab.is_disabled(picker)
  skip_ahead(tab, 1)
  enter(tab, "F1 leaves")
  go_back(tab, 1)
  tab.click("Arrive or leave")
  expect step_shown(tab) == "3" and tab.is_disabled(picker)
  expect reasons(tab)
    == ["Nothing can be entered or taken back until round 4, since an entry is due in round 5."]
}

test "closing the timer drops a pick" {
  set_time_limit(120s)
  tab = salsa_with_a_pick()
  for button in ["Close the timer", "End it", "Run the class", "Start"] { tab.click(button) }
  skip_ahead(tab, 2)
  enter(tab, "A leader arrives")
  expect step_shown(tab) == "2"
}

test "a step that would trap people can't be picked, and says so" {
  set_time_limit(120s)
  traps = salsa_with_a_pick().texts(css(".step-picker option:disabled"))
  expect traps == [11, 22, 33, 44, 55].map(step => "{step} places would trap people in loops")
}

test "if an entry makes the pick a trap, the step that's used in its place is shown and called" {
  set_time_limit(120s)
  tab = salsa_with_a_pick()
  pick(tab, 8)
  enter(tab, "A follower arrives")
  expect step_shown(tab) == "7"
  expect note(tab) == "Your pick of 8 places would now trap people in loops, so the step is 7."
  skip_ahead(tab, 1)
  expect called(tab)[2] == "Next: Followers move 7 places clockwise."
  go_back(tab, 1)
  tab.click("Arrive or leave")
  expect step_shown(tab) == "7"
  tab.click("Take back: F12 arrives")
  expect step_shown(tab) == "8" and note(tab) == ""
}
