import test_tabs { css, open_tab }
import ./rules/dancers { Role }

with test_tabs

test "the class is kept in the address" {
  tab = open_tab("/")
  tab.type("Leaders", "5")
  tab.click("Followers: more")
  tab.type("Time per partner", "1:30")
  tab.reload()
  expect [tab.value("Leaders"), tab.value("Followers"), tab.value("Time per partner")]
    == ["5", "12", "1:30"]
}

test "the page opens by its file's name too, and a change keeps the rest of the address" {
  tab = open_tab("/index.html?from=newsletter")
  tab.click("Followers: more")
  expect tab.address()
    == "/index.html?leaders=8&followers=12&minutes=30&seconds=180&step=2&from=newsletter"
}

test "Back leaves the class, and doesn't step through each change to it" {
  tab = open_tab("/?step=3")
  tab.visit("/?step=5")
  tab.click("Leaders: more")
  tab.click("Leaders: more")
  tab.back()
  expect tab.value("Leaders") == "8" and tab.value("Places to move") == "3"
}

test "a link with a number that can't be used still opens" {
  tab = open_tab(each("/?leaders=900", "/?step=0", "/?seconds=soon"))
  expect tab.value("Leaders") == "8" and tab.value("Places to move") == "2"
  expect tab.value("Time per partner") == "3:00"
}

test "an empty class asks for dancers" {
  tab = open_tab("/?leaders=0&followers=0")
  expect tab.is_visible("The floor is empty. Add some leaders and followers to begin.")
  expect tab.is_disabled("Leaders: less")
}

// All that's said about a class, with its larger role called "mover" and its smaller "host".
fn told(address: Str, mover: Role) -> List<Text> {
  tab = open_tab(address)
  tab.click("Next round")
  parts =
    ".caption, .instruction, .token.waiting, .finding :is(h2, p, li, dt, dd), .tile, #cards tr"
  tab.texts(css(parts)).map(text => renamed(renamed(text, mover, "mover"), mover.other(), "host"))
}

fn renamed(text: Str, role: Role, name: Str) -> Text {
  verb = if role == :leader { "lead" } else { "follow" }
  var changed = text.replace(role.title, name).replace(role.name, name).replace(verb, name)
  for digit in 1..=9 {
    changed = changed.replace("{role.initial}{digit}", "{name} {digit}")
  }

  changed
}

test "spare leaders are told just what as many spare followers would be" {
  set_time_limit(120s)

  // A complete step, one with long waits, a trap, a lopsided class and a missing role.
  (more, fewer, step) = each((11, 8, 2), (11, 8, 4), (12, 8, 3), (14, 4, 12), (3, 0, 1))
  by_followers = told("/?leaders={fewer}&followers={more}&step={step}", :follower)
  by_leaders = told("/?leaders={more}&followers={fewer}&step={step}", :leader)

  // This heading is the brief's wording, whoever moves.
  complete = "Complete: every mover meets every host"
  expect by_leaders.size > 10
  expect by_leaders
    == by_followers.map(text => text.replace("Complete: every host meets every mover", complete))
}

test "the page fits a small phone, whatever the size of the class" {
  tab = open_tab(each("/", "/?leaders=60&followers=41&step=25"))
  tab.resize(340, 700)
  expect not tab.overflows_horizontally(css("html"))
}

test "every part follows when the class shrinks to nothing and grows again" {
  tab = open_tab("/?leaders=2&followers=3")
  tab.type("Spotlight", "F3")
  tab.type("Round", "10")
  tab.type("Practice time", "3")
  for _ in 0..3 { tab.click("Followers: less") }
  for _ in 0..2 { tab.click("Leaders: less") }
  tab.click("Followers: more")
  tab.click("Leaders: more")
  expect tab.texts(css(".token")) == ["L1", "F1"]
  expect tab.texts(css("#cards .partner")) == ["L1"]
}

test "clicking and typing at random never breaks the page" {
  set_time_limit(120s)
  open_tab(each("/", "/?leaders=4&followers=2&minutes=1&seconds=20")).run_random_steps(80)
}
