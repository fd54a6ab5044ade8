import test_tabs { css, open_tab }
import ./teaching { time_shown }

with test_tabs

test "a spotlight follows a dancer, and lights those they've met" {
  tab = open_tab("/")
  tab.click(css("[data-dancer=F2]"))
  expect tab.texts(css(".caption"))
    == ["F2 dances with L2, has met 1 of 8 leaders, and hasn't waited."]
  tab.type("Round", "4")
  expect tab.texts(css(".caption"))
    == ["F2 sits out, has met 2 of 8 leaders, and has waited twice."]
  expect tab.texts(css(".token.met")) == ["L2", "L5"] and tab.value("Spotlight") == "F2"
  tab.click(css("[data-dancer=F2]"))
  expect tab.count(css(".token:is(.met, .dimmed), .trail")) == 0
}

test "a mover's trail runs from their first spot to where they are" {
  tab = open_tab("/?leaders=4&followers=4&step=3")
  tab.type("Spotlight", "F2")
  tab.click("Next round")
  expect tab.attribute(css(".trail"), "points") == "184.6,-0.0 -0.0,-184.6"
}

test "when the leaders move, it's a leader who waits and leaves a trail" {
  tab = open_tab("/?leaders=11&followers=8")
  tab.type("Spotlight", "L2")
  tab.type("Round", "4")
  expect tab.texts(css(".caption"))
    == ["L2 sits out, has met 2 of 8 followers, and has waited twice."]
  expect tab.texts(css(".token.met")) == ["F2", "F5"] and tab.count(css(".trail")) == 1
  tab.type("Spotlight", "F1")
  expect tab.texts(css(".caption"))
    == ["F1 dances with L6, has met 4 of 11 leaders, and hasn't waited."]
  expect tab.count(css(".trail")) == 0
}

test "the spotlight goes out when its dancer leaves" {
  tab = open_tab("/")
  tab.type("Spotlight", "L8")
  expect tab.texts(css(".token.met")) == ["F10"]
  tab.click("Leaders: less")
  expect tab.value("Spotlight") == "" and tab.count(css(".token.dimmed")) == 0
}

test "the timer has no spotlight, and leaves the page's as it was" {
  tab = open_tab("/")
  tab.type("Spotlight", "F2")
  tab.click("Next round")
  tab.click("Run the class")
  lit = ":is(.spotlit, .met, .dimmed, .trail)"
  expect time_shown(tab)[0] == "Round 1 of 10" and tab.count(css(".room {lit}")) == 0
  tab.click(css(".room [data-dancer=F1]"))
  expect tab.count(css(".room {lit}")) == 0
  tab.click("Close the timer")
  expect tab.texts(css(".caption")) == ["F2 sits out, has met 1 of 8 leaders, and has waited once."]

  // That's the 19 dancers, and F2's trail.
  expect tab.count(css(".stage {lit}")) == 20
}
