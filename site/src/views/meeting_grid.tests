import test_tabs { BrowserTab, css, open_tab }

with test_tabs

fn grid(tab: BrowserTab) -> List<Text> {
  List.filled_by(tab.count(css("#meetings tbody tr")), row => {
    tab.texts(css("#meetings tbody tr:nth-child({row + 1}) > *")).join(" ")
  })
}

test "meetings that the practice is too short for are in brackets" {
  tab = open_tab("/?leaders=2&followers=3&step=1&minutes=6")
  expect tab.texts(css("#meetings thead th")) == ["F1", "F2", "F3"]
  expect grid(tab) == ["L1 1 (3) 2", "L2 2 1 (3)"]
}

test "leaders are the rows even when they move, and a second dance is counted" {
  tab = open_tab("/?leaders=3&followers=2&step=1&minutes=12")
  expect grid(tab) == ["L1 1×2 2", "L2 3 1×2", "L3 2 3"]
}

test "couples that a trap keeps apart are dashes" {
  tab = open_tab("/?leaders=4&followers=4&step=2&minutes=6")
  expect grid(tab) == ["L1 1 – 2 –", "L2 – 1 – 2", "L3 2 – 1 –", "L4 – 2 – 1"]
}
