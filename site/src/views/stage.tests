import test_tabs { BrowserTab, css, open_tab, wait }

with test_tabs

fn showing(tab: BrowserTab) -> List<Text> { tab.texts(css(".stage :is(h2, .when, .caption)")) }

test "stepping through the rounds says when each is and who sits out" {
  tab = open_tab("/")
  expect showing(tab) == ["Round 1", "0:00 to 3:00", "F4, F8 and F11 sit out."]
  expect tab.is_disabled("Previous round")
  tab.click("Next round")
  expect showing(tab) == ["Round 2", "3:00 to 6:00", "F2, F6 and F9 sit out."]
  tab.type("Round", "11")
  expect showing(tab) == ["Round 11", "after practice ends", "F2, F6 and F10 sit out."]
  expect tab.is_disabled("Next round")
}

test "the rounds go on to the end of the practice or of the cycle, whichever is later" {
  (class, last_round) = each(
    ("leaders=14&followers=4&step=1", "14"),
    ("leaders=4&followers=24&step=2", "12"),
    ("leaders=4&followers=14&step=2", "10"),
  )
  expect open_tab("/?{class}").attribute("Round", "max") == last_round
}

test "playing runs to the last round and stops, and then starts from the first" {
  tab = open_tab("/")
  tab.click("Play")
  wait(1m)
  expect showing(tab)[0] == "Round 11"
  tab.click("Play")
  expect showing(tab)[0] == "Round 1"
  wait(2s)
  expect showing(tab)[0] == "Round 2"
}

test "stepping by hand pauses the playing" {
  tab = open_tab("/")
  tab.click("Play")
  tab.click("Next round")
  wait(10s)
  expect showing(tab)[0] == "Round 3" and tab.is_visible("Play")
}

test "a new circle goes back to round one, and a shorter practice keeps the round in range" {
  tab = open_tab("/?minutes=60")
  tab.type("Round", "20")
  tab.type("Practice time", "36")
  expect showing(tab)[0] == "Round 12"
  tab.type("Leaders", "11")
  expect showing(tab) == ["Round 1", "0:00 to 3:00", "Everyone dances."]
}

test "the larger role is told to move, wherever the page says so" {
  saying = css("#leaders-hint, #followers-hint, .instruction, #time-finding div:last-child > dt")
  expect open_tab("/").texts(saying) == [
    "stay where they are",
    "move round the circle",
    "Followers move 2 places clockwise",
    "waits per follower",
  ]
  expect open_tab("/?leaders=12&step=1").texts(saying) == [
    "move round the circle",
    "stay where they are",
    "Leaders move 1 place clockwise",
    "waits per leader",
  ]
}
