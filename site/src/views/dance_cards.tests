import test_tabs { BrowserTab, css, open_tab }

with test_tabs

fn figures(tab: BrowserTab, row: Int) -> List<Text> {
  tab.texts(css("#cards tbody tr:nth-child({row}) > :nth-child(-n + 6)"))
}

fn order(tab: BrowserTab, row: Int) -> Text {
  tab.texts(css("#cards tbody tr:nth-child({row}) .partner")).join(" ")
}

test "each follower's card counts their partners, dances and rest" {
  tab = open_tab("/")
  expect figures(tab, 1) == ["F1", "7 of 8", "7", "3", "9:00", "1"]
  expect order(tab, 1) == "L1 L3 L4 L6 L7 wait L2 wait L5 wait"
  expect figures(tab, 2) == ["F2", "8 of 8", "8", "2", "6:00", "1"]
}

test "over the full cycle, every follower has met everyone and waited equally" {
  tab = open_tab("/?step=4")
  tab.click("Full cycle, 11 rounds")
  for row in 1..=11 {
    // The three waits come together, but F4 and F8 begin partway through theirs.
    in_a_row = if row is 4 | 8 { "2" } else { "3" }
    expect figures(tab, row) == ["F{row}", "8 of 8", "8", "3", "9:00", in_a_row]
  }
}

test "spare leaders' cards come first, and a trap's full cycle is just one time round a loop" {
  tab = open_tab("/?leaders=12&followers=8&step=3")
  tab.click("Full cycle, 4 rounds")
  expect figures(tab, 1) == ["L1", "4 of 8", "4", "0", "0:00", "0"]
  expect order(tab, 1) == "F1 F3 F5 F7"
  expect figures(tab, 3) == ["L3", "0 of 8", "0", "4", "12:00", "4"]
}

test "a leader's card counts a partner once, however often they dance" {
  tab = open_tab("/?leaders=2&followers=3&step=1&minutes=15")
  tab.click("Leaders (2)")
  expect figures(tab, 2) == ["L2", "3 of 3", "5", "0", "0:00", "0"]
  expect order(tab, 2) == "F2 F1 F3 F2 F1"
}

test "sorting by waits keeps each dancer with their own rounds" {
  tab = open_tab("/")
  tab.click("Waits")
  expect figures(tab, 1)[0] == "F2" and order(tab, 1) == "L2 wait L5 wait L8 L1 L3 L4 L6 L7"
}

test "the largest class is listed whole, and a long practice is counted whole" {
  tab = open_tab("/?leaders=30&followers=60&step=1&minutes=180&seconds=10")
  expect figures(tab, 60) == ["F60", "30 of 30", "540", "540", "90:00", "1"]
  expect order(tab, 60).ends_with("L29 wait L30")
  expect tab.is_visible(
    "All 1080 rounds are counted. The first 60 are listed, and the rest repeat them."
  )
}

test "a role with nobody in it says so" {
  tab = open_tab("/?leaders=0")
  tab.click("Leaders (0)")
  expect tab.is_visible("There are no leaders.")
}

test "a round that's cut short by the end of practice is a short rest" {
  tab = open_tab("/?minutes=2")
  expect tab.texts(css("#cards thead th"))
    == ["Dancer", "Partners met", "Dances", "Waits", "Rest", "Waits in a row", "R1"]
  expect figures(tab, 4) == ["F4", "0 of 8", "0", "1", "2:00", "1"]
}

test "a full cycle's rounds are whole, even if the practice is shorter than one" {
  tab = open_tab("/?minutes=2")
  tab.click("Full cycle, 11 rounds")
  expect figures(tab, 1) == ["F1", "8 of 8", "8", "3", "9:00", "1"]
}

test "a full cycle's cards are those of a practice that lasts just that long" {
  set_time_limit(120s)

  // The practice is shorter than a round, as long, or longer, with and without time to spare.
  (minutes, partner_minutes) = (each(1, 2, 7, 30), each(1, 2, 30))
  class = "/?leaders=1&followers=3&step=1&seconds={60 * partner_minutes}"
  tab = open_tab("{class}&minutes={3 * partner_minutes}")
  danced = tab.texts(css("#cards tr"))
  tab.visit("{class}&minutes={minutes}")
  tab.click("Full cycle, 3 rounds")
  expect danced.size == 4 and tab.texts(css("#cards tr")) == danced
}
