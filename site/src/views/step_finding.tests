import test_tabs { BrowserTab, css, open_tab }

with test_tabs

fn finding(tab: BrowserTab) -> List<Text> { tab.texts(css("#step-finding :is(h2, p, li)")) }

test "a complete step says how long its cycle is and how the waiting is shared" {
  expect finding(open_tab("/")) == [
    "Complete: every leader meets every follower",
    "Moving 2 places takes each follower to all 11 spots in 11 rounds."
      + " Over that cycle every follower waits 3 times, and no leader waits.",
  ]
  expect finding(open_tab("/?leaders=5&followers=4&step=1"))[1]
    == "Moving 1 place takes each leader to all 5 spots in 5 rounds."
      + " Over that cycle every leader waits once, and no follower waits."
}

test "an even class never waits, and a lone couple needn't move" {
  expect finding(open_tab("/?leaders=3&followers=3"))[1]
    == "Moving 2 places takes each follower to all 3 spots in 3 rounds. Nobody ever waits."
  expect finding(open_tab("/?leaders=1&followers=1"))[1]
    == "There's only one couple, so nobody has to move. Nobody ever waits."
}

test "a trap is explained loop by loop, and its button gets out of it" {
  tab = open_tab("/?followers=12&step=3")
  expect finding(tab) == [
    "Trapped in 3 small loops",
    "3 and 12 both divide by 3, so moving 3 places round 12 spots takes each follower to just"
      + " 4 of them. However long you go on, you get only 32 of the 96 possible couples.",
    "F1, F4, F7 and F10: only with L1, L3, L5 and L7",
    "F2, F5, F8 and F11: only with L2, L4, L6 and L8",
    "F3, F6, F9 and F12: only waiting spots",
    "F3, F6, F9 and F12 would never get a dance.",
  ]
  tab.click("Move 1 place instead")
  expect tab.value("Places to move") == "1"
  expect finding(tab)[0] == "Complete: every leader meets every follower"
}

test "those whom several loops leave without a dance are named together, in order" {
  expect finding(open_tab("/?leaders=8&followers=2&step=4"))[2..] == [
    "L1 and L5: only with F1 and F2",
    "L2 and L6: only waiting spots",
    "L3 and L7: only waiting spots",
    "L4 and L8: only waiting spots",
    "L2, L3, L4, L6, L7 and L8 would never get a dance.",
  ]
}

test "the way out of a trap is the nearest complete step, which may be a longer one" {
  tab = open_tab("/?followers=20&step=16")
  tab.click("Move 17 places instead")
  expect tab.value("Places to move") == "17"
}

test "the way out of a trap is shorter than a lap, and a long step that's complete needs none" {
  tab = open_tab("/?followers=12")
  for (step, offer) in [(24, "1 place"), (20, "7 places"), (15, "1 place"), (4, "5 places")] {
    tab.type("Places to move", "{step}")
    expect tab.texts(css("#step-finding button")) == ["Move {offer} instead"]
  }

  tab.type("Places to move", "13")
  expect finding(tab)[0] == "Complete: every leader meets every follower"
  expect tab.count(css("#step-finding button")) == 0
}

test "a whole lap leaves everyone with their first partner" {
  expect finding(open_tab("/?step=11")) == [
    "Trapped in 11 small loops",
    "Moving 11 places round 11 spots puts each follower back where they started."
      + " However long you go on, you get only 8 of the 88 possible couples.",
    "F1: only with L1",
    "F2: only with L2",
    "F3: only with L3",
    "and 8 more loops",
    "F4, F8 and F11 would never get a dance.",
  ]
}

test "a complete step that strings waits together offers a shorter one" {
  tab = open_tab("/?step=4")
  expect finding(tab)[2]
    == "But they wait up to 3 rounds in a row. Moving 1 place would make that 1."
  tab.click("Move 1 place instead")
  expect finding(tab).size == 2
}

test "a class with one role is never called complete" {
  expect finding(open_tab("/?leaders=0&step=1"))
    == ["Nobody has a partner", "There are no leaders, so every spot is a waiting spot."]
}
