import test_tabs { css, open_tab }

with test_tabs

test "each step round six spots is labeled, and pressing one chooses it" {
  tab = open_tab(each("/?leaders=6&followers=6&step=1", "/?leaders=6&followers=5&step=1"))
  expect tab.texts(css(".tile .verdict"))
    == ["complete", "2 loops", "3 loops", "2 loops", "complete"]
  expect tab.texts(css(".tile.trapped b")) == ["2 places", "3 places", "4 places"]
  expect tab.count(css(".tile:nth-child(3) polyline")) == 3
  tab.click("4 places 2 loops")
  expect tab.value("Places to move") == "4"
  expect tab.texts(css(".tile[aria-pressed=true] b")) == ["4 places"]
}

test "a step that makes someone wait twice running says so" {
  tab = open_tab("/?leaders=3&followers=5")
  expect tab.texts(css(".tile")) == [
    "1 place complete",
    "2 places complete 2 waits in a row",
    "3 places complete 2 waits in a row",
    "4 places complete",
  ]
}

test "there's no choice of steps without three spots and both roles" {
  expect open_tab("/").count(css("#steps")) == 1
  expect open_tab(each("/?leaders=1&followers=1", "/?leaders=1&followers=2", "/?leaders=0"))
      .count(css("#steps"))
    == 0
}
