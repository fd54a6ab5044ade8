import test_tabs { BrowserTab, css, open_tab }

with test_tabs

fn finding(tab: BrowserTab) -> List<Text> { tab.texts(css("#swap-finding :is(h2, p)")) }

fn entries(tab: BrowserTab) -> List<Text> {
  [tab.value("Leaders"), tab.value("Followers"), tab.value("Places to move")]
}

test "one follower leading helps the salsa class, which then needs a new step" {
  tab = open_tab("/")
  expect finding(tab) == [
    "Swapping roles would help",
    "If 1 follower leads, the waiting spots drop from 3 to 1."
      + " Switch to moving 1 place, and everyone meets in 10 rounds.",
  ]
  tab.click("Try it: 1 follower leads")
  expect entries(tab) == ["9", "10", "1"]
  expect finding(tab) == [
    "Swapping roles wouldn't help",
    "With an odd number of dancers one always waits, whichever roles they take.",
  ]
}

test "spare leaders are asked to follow, up to as many as balance the class" {
  tab = open_tab("/?leaders=14&followers=4&step=1")
  expect finding(tab)[1..] == [
    "If 1 leader follows, the waiting spots drop from 10 to 8. Everyone meets in 13 rounds.",
    "If 2 leaders follow, the waiting spots drop from 10 to 6. Everyone meets in 12 rounds.",
    "If 5 leaders follow, the waiting spots drop from 10 to 0. Everyone meets in 9 rounds.",
  ]
  tab.click("Try it: 5 leaders follow")
  expect entries(tab) == ["9", "9", "1"]
  expect finding(tab)[1]
    == "The roles are even, so nobody waits. A swap would leave two people without a partner."
}

test "a swap comes with a step of less than its own lap, unless the teacher's is complete there" {
  tab = open_tab("/?leaders=14&followers=4&step=12")
  expect finding(tab)[1..] == [
    "If 1 leader follows, the waiting spots drop from 10 to 8. Everyone meets in 13 rounds.",
    "If 2 leaders follow, the waiting spots drop from 10 to 6."
      + " Switch to moving 1 place, and everyone meets in 12 rounds.",
    "If 5 leaders follow, the waiting spots drop from 10 to 0."
      + " Switch to moving 2 places, and everyone meets in 9 rounds.",
  ]
  tab.click("Try it: 5 leaders follow")
  expect entries(tab) == ["9", "9", "2"]
}

test "a swap can be undone, step and all" {
  tab = open_tab("/")
  tab.click("Try it: 1 follower leads")
  expect tab.is_visible("Now 9 leaders and 10 followers.")
  tab.click("Undo")
  expect entries(tab) == ["8", "11", "2"]
}

test "Undo goes once the class has been changed again" {
  tab = open_tab("/")
  tab.click("Try it: 1 follower leads")
  tab.click("Leaders: more")
  expect not tab.is_visible("Undo")
}

test "an even class that's trapped is told what a swap would cost" {
  expect finding(open_tab("/?leaders=8&followers=8&step=2")) == [
    "Change the step, not the roles",
    "One swap would break the loops, but two people would then wait in every round.",
  ]
}

test "Undo doesn't come back when a dancer arrives and leaves again" {
  tab = open_tab("/")
  tab.click("Try it: 1 follower leads")
  tab.click("Leaders: more")
  tab.click("Leaders: less")
  expect not tab.is_visible("Undo")
}

test "Undo is on offer from a swap until the circle or its step is next changed, and never again" {
  set_time_limit(120s)
  field = each("Leaders", "Followers", "Places to move", "Practice time", "Time per partner")
  is_timing = field is "Practice time" | "Time per partner"
  tab = open_tab("/?leaders=1&followers=4&step=1")
  tab.click("Try it: 1 follower leads")
  for button in ["more", "less", "more"] {
    tab.click("{field}: {button}")
    expect tab.is_visible("Undo") == is_timing
  }

  // It keeps a time that was changed since.
  if is_timing {
    changed = tab.value(field)
    tab.click("Undo")
    expect entries(tab) == ["1", "4", "1"] and tab.value(field) == changed
  }
}

test "opening the timer withdraws Undo for good" {
  tab = open_tab("/")
  tab.click("Try it: 1 follower leads")
  expect tab.is_visible("Undo")
  tab.click("Run the class")
  expect not tab.is_visible("Undo")
  expect tab.texts(css(".board .loud")) == ["F10 sits out."]
  tab.click("Close the timer")
  expect not tab.is_visible("Undo") and entries(tab) == ["9", "10", "1"]
}
