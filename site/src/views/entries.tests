import test_tabs { css, wait }
import ./teaching {
  called, drawn, drawn_at, drawn_at_top, enter, go_back, listed, reasons, skip_ahead, start_class,
  time_shown,
}

with test_tabs

test "a follower who arrives in round 3 joins a new circle in round 4" {
  set_time_limit(120s)
  tab = start_class("")
  skip_ahead(tab, 2)
  wait(10500ms)
  enter(tab, "A follower arrives")
  wait(2s)
  news = "F12 joins. F10 and L1 start at the top."
  expect listed(tab) == ["F12 arrives in round 4"]
  expect time_shown(tab) == ["Round 3 of 10", "2:48"]
  expect called(tab) == ["F4, F7 and F11 sit out.", "Next: A new circle. {news}"]
  tab.click("Circle")
  expect drawn(tab, ".waiting") == ["F4", "F7", "F11"] and not drawn(tab, "").has("F12")
  wait(168s)
  expect time_shown(tab) == ["Round 4 of 10", "3:00"]
  expect called(tab) == ["Change partners!", "New circle: {news}"]
  expect drawn_at_top(tab) == ["F10", "L1"] and drawn(tab, ".waiting") == ["F3", "F6", "F9", "F12"]
  wait(179s)
  step = "Followers move 1 place clockwise."
  expect called(tab) == ["F3, F6, F9 and F12 sit out.", "New circle: {news}", "Next: {step}"]
  wait(1s)
  expect called(tab) == ["Change partners!", step] and drawn_at_top(tab) == ["F9", "L1"]
}

test "the others keep their numbers when L1 leaves" {
  set_time_limit(120s)
  tab = start_class("")
  tab.click("Pause")
  skip_ahead(tab, 3)
  enter(tab, "L1 leaves")
  expect listed(tab) == ["L1 leaves in round 5"]
  skip_ahead(tab, 1)
  expect called(tab) == [
    "F3, F6, F8 and F11 sit out.",
    "New circle: L1 leaves. F9 and L2 start at the top.",
    "Next: Followers move 2 places clockwise.",
  ]
  expect drawn(tab, ".leader") == ["L2", "L3", "L4", "L5", "L6", "L7", "L8"]
  expect drawn_at_top(tab) == ["F9", "L2"]
  tab.click("Arrive or leave")
  expect listed(tab) == []
}

test "the planned step returns when F5 comes back" {
  set_time_limit(120s)
  tab = start_class("")
  tab.click("Pause")
  skip_ahead(tab, 1)
  enter(tab, "F5 leaves")
  skip_ahead(tab, 1)
  expect called(tab) == [
    "F1 and F7 sit out.",
    "New circle: F5 leaves. F8 and L1 start at the top.",
    "Next: Followers move 1 place clockwise.",
  ]
  skip_ahead(tab, 2)
  enter(tab, "F5 comes back")
  expect listed(tab) == ["F5 comes back in round 6"]
  skip_ahead(tab, 1)
  expect called(tab)[1..] == [
    "New circle: F5 joins. F4 and L1 start at the top.",
    "Next: Followers move 2 places clockwise.",
  ]
  expect drawn_at(tab, 1) == ["F5", "L2"]
}

test "two entries take effect together" {
  set_time_limit(120s)
  tab = start_class("")
  tab.click("Pause")
  skip_ahead(tab, 2)
  enter(tab, "F11 leaves")
  enter(tab, "A leader arrives")
  expect listed(tab) == ["L9 arrives in round 4", "F11 leaves in round 4"]
  skip_ahead(tab, 1)
  expect called(tab) == [
    "F1 sits out.",
    "New circle: L9 joins. F11 leaves. F2 and L1 start at the top.",
    "Next: Followers move 1 place clockwise.",
  ]
  expect drawn_at(tab, 8) == ["F10", "L9"]
}

test "the leaders start to move once they outnumber the followers" {
  set_time_limit(120s)
  tab = start_class("?leaders=4&followers=4&step=1&minutes=18")
  skip_ahead(tab, 1)
  enter(tab, "A leader arrives")
  skip_ahead(tab, 1)
  wait(6s)
  expect called(tab) == [
    "L4 sits out.",
    "New circle: L5 joins. L5 and F1 start at the top.",
    "Next: Leaders move 1 place clockwise.",
  ]
  skip_ahead(tab, 1)
  expect called(tab) == ["Change partners!", "Leaders move 1 place clockwise."]
}

test "going back shows the same rounds, and an entry can be taken back only just before it" {
  set_time_limit(120s)
  tab = start_class("")
  skip_ahead(tab, 2)
  enter(tab, "A follower arrives")
  skip_ahead(tab, 2)
  go_back(tab, 3)
  tab.click("Arrive or leave")
  expect reasons(tab)
    == ["Nothing can be entered or taken back until round 3, since an entry is due in round 4."]
  for control in ["A leader arrives", "Who leaves?", "Take back: F12 arrives"] {
    expect tab.is_disabled(control)
  }

  tab.click("Circle")
  expect drawn(tab, ".waiting") == ["F2", "F6", "F9"] and not drawn(tab, "").has("F12")
  skip_ahead(tab, 2)
  expect called(tab) == ["Change partners!", "New circle: F12 joins. F10 and L1 start at the top."]
  expect drawn_at_top(tab) == ["F10", "L1"] and drawn(tab, ".waiting") == ["F3", "F6", "F9", "F12"]
  go_back(tab, 1)
  tab.click("Arrive or leave")
  tab.click("Take back: F12 arrives")
  expect listed(tab) == [] and reasons(tab) == []
  skip_ahead(tab, 1)
  expect called(tab) == ["Change partners!", "Followers move 2 places clockwise."]
  tab.click("Circle")
  expect drawn_at_top(tab) == ["F6", "L1"] and drawn(tab, ".waiting") == ["F2", "F5", "F9"]
}

test "a role is never left empty, and starting over brings back the planned class" {
  set_time_limit(120s)
  query = "?leaders=1&followers=2&step=1&minutes=12"
  tab = start_class(query)
  enter(tab, "L1 leaves")
  expect reasons(tab) == ["That would leave no leaders."] and listed(tab) == []
  enter(tab, "A leader arrives")
  enter(tab, "L1 leaves")
  expect reasons(tab) == []
  tab.click("Take back: L2 arrives")
  expect reasons(tab) == ["That would leave no leaders."]
  expect listed(tab) == ["L2 arrives in round 2", "L1 leaves in round 2"]
  wait(190s)
  expect called(tab)[..2]
    == ["F1 sits out.", "New circle: L2 joins. L1 leaves. F2 and L2 start at the top."]
  tab.click("Arrive or leave")
  expect reasons(tab) == []
  expect tab.address() == "/{query}" and tab.texts(css(".stage .token")) == ["L1", "F1", "F2"]
  skip_ahead(tab, 2)
  expect reasons(tab) == ["This is the last round, so nothing more can be entered."]
  expect tab.is_disabled("A follower arrives") and tab.is_disabled("Who comes back?")
  skip_ahead(tab, 1)
  expect reasons(tab) == ["The class is over, so nothing more can be entered."]
  tab.click("Start over")
  tab.click("Start it over")
  expect listed(tab) == []
  tab.click("Circle")
  expect drawn_at_top(tab) == ["F1", "L1"]
  skip_ahead(tab, 1)
  expect drawn(tab, "") == ["F1", "F2", "L1"] and tab.address() == "/{query}"
}

test "no number goes past 60" {
  set_time_limit(120s)
  tab = start_class("?leaders=59&followers=60&step=7&minutes=180&seconds=10")
  tab.click("Pause")
  enter(tab, "F1 leaves")
  tab.click("A leader arrives")
  tab.click("A leader arrives")
  expect reasons(tab) == ["There's no number left for a new leader. They stop at L60."]
  tab.click("A follower arrives")
  expect reasons(tab) == ["There's no number left for a new follower. They stop at F60."]
  skip_ahead(tab, 1)
  expect called(tab) == [
    "L60 sits out.",
    "New circle: L60 joins. F1 leaves. L1 and F2 start at the top.",
    "Next: Leaders move 7 places clockwise.",
  ]
  skip_ahead(tab, 1)
  expect called(tab)[0] == "L53 sits out."
}

test "closing the timer drops the entries, and none can be made until it's started again" {
  tab = start_class("?leaders=1&followers=2&minutes=9")
  enter(tab, "A leader arrives")
  tab.click("Close the timer")
  tab.click("End it")
  tab.click("Run the class")
  tab.click("Arrive or leave")
  expect reasons(tab) == ["Nothing can be entered until the class has started."]
  expect listed(tab) == [] and tab.is_disabled("A leader arrives")
}

test "going back to round 1 keeps the entries, even while paused and after the last dance" {
  set_time_limit(120s)
  tab = start_class("?leaders=1&followers=2&step=1&minutes=6")
  tab.click("Pause")
  enter(tab, "A leader arrives")
  skip_ahead(tab, 1)
  expect called(tab) == [
    "Everyone dances.",
    "New circle: L2 joins. F2 and L1 start at the top.",
    "This is the last round.",
  ]
  skip_ahead(tab, 1)
  go_back(tab, 1)
  tab.click("Arrive or leave")
  expect listed(tab) == ["L2 arrives in round 2"] and tab.is_visible("Resume")
  tab.press("escape")
  tab.click("Keep going")
  tab.click("Take back: L2 arrives")
  enter(tab, "F1 leaves")
  expect listed(tab) == ["F1 leaves in round 2"]
  skip_ahead(tab, 2)
  tab.click("Start over")
  tab.click("Start it over")
  tab.click("Arrive or leave")
  expect listed(tab) == [] and tab.is_visible("Start")
}

test "everyone who joins is named, however many there are" {
  set_time_limit(120s)
  tab = start_class("?leaders=1&followers=1&minutes=6")
  for _ in 0..10 { enter(tab, "A leader arrives") }
  expect called(tab)[1]
    == "Next: A new circle. L2, L3, L4, L5, L6, L7, L8, L9, L10 and L11 join. L2 and F1 start at the top."
}
