import test_tabs { css }
import ./teaching { enter, go_back, rows, skip_ahead, start_class }

with test_tabs

test "a newcomer is counted from the round that they join, and not listed before it" {
  set_time_limit(120s)
  tab = start_class("")
  skip_ahead(tab, 2)
  enter(tab, "A follower arrives")
  tab.click("So far")
  expect rows(tab).last() == "F11 1 2 1"
  skip_ahead(tab, 1)
  expect rows(tab).last() == "F12 0 1 0"
  go_back(tab, 1)
  expect rows(tab).size == 19
  skip_ahead(tab, 8)
  expect tab.is_visible("Start over")
  at_the_end = rows(tab)
  expect at_the_end.has("F12 4 3 4") and at_the_end.has("F1 8 2 6")
}

test "someone who has left is still listed, and is marked once they've gone" {
  set_time_limit(120s)
  tab = start_class("")
  skip_ahead(tab, 3)
  enter(tab, "L1 leaves")
  tab.click("So far")
  expect rows(tab)[0] == "L1 4 0 4"
  skip_ahead(tab, 7)
  expect rows(tab).filter(row => row.contains("left")) == ["L1 has left 4 0 4"]
}

test "a round away is neither a dance nor a wait" {
  set_time_limit(120s)
  tab = start_class("")
  skip_ahead(tab, 1)
  enter(tab, "F5 leaves")
  skip_ahead(tab, 3)
  enter(tab, "F5 comes back")
  skip_ahead(tab, 6)
  tab.click("So far")
  expect rows(tab).has("F5 5 2 5")
}

test "a late leader's share of the waiting goes to those who came on time" {
  tab = start_class("?leaders=4&followers=4&step=1&minutes=18")
  skip_ahead(tab, 1)
  enter(tab, "A leader arrives")
  skip_ahead(tab, 5)
  tab.click("So far")
  expect rows(tab)[..5].map(row => row.words().list()[2]) == ["1", "1", "1", "1", "0"]
}

test "the rows stay sorted as the class goes on" {
  set_time_limit(120s)
  tab = start_class("")
  skip_ahead(tab, 1)
  enter(tab, "F5 leaves")
  skip_ahead(tab, 3)
  tab.click("So far")
  tab.click(css(".so-far th button", text: "Dances"))
  expect rows(tab)[..4] == ["F5 has left 2 0 2", "F4 3 2 3", "F6 3 2 3", "F11 3 2 3"]
  skip_ahead(tab, 1)
  expect rows(tab)[..5] == ["F5 has left 2 0 2", "F4 4 2 4", "F6 4 2 4", "F9 4 2 4", "F11 4 2 4"]
}

test "the largest class is listed whole" {
  set_time_limit(120s)
  tab = start_class("?leaders=60&followers=60&minutes=3")
  tab.click("So far")
  listed = rows(tab)
  expect listed.size == 120 and listed.last() == "F60 1 0 1"
}
