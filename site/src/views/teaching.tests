// What the tests do and read in the timer.
import test_tabs { BrowserTab, css, open_tab, wait }

// The query is empty for the salsa class.
pub fn start_class(query: Str) -> BrowserTab {
  tab = open_tab("/{query}")
  tab.click("Run the class")
  tab.click("Start")
  wait(500ms)
  tab
}

pub fn skip_ahead(tab: BrowserTab, rounds: Int) {
  for _ in 0..rounds { tab.click("Skip ahead a round") }
}

pub fn go_back(tab: BrowserTab, rounds: Int) {
  for _ in 0..rounds { tab.click("Go back a round") }
}

// Such as "A leader arrives", "F5 leaves" or "F5 comes back".
pub fn enter(tab: BrowserTab, entry: Str) {
  tab.click("Arrive or leave")
  if entry.cut(' ') is (tag, some(verb)) and tag != "A" { tab.type("Who {verb}?", tag) }
  tab.click(entry)
}

pub fn pick(tab: BrowserTab, step: Int) { tab.type("New circle's step", "{step}") }

pub fn listed(tab: BrowserTab) -> List<Text> {
  tab.click("Arrive or leave")
  tab.texts(css(".entries li span"))
}

pub fn reasons(tab: BrowserTab) -> List<Text> {
  tab.click("Arrive or leave")
  tab.texts(css(".entries .alert"))
}

// The rows of "So far". Each has a dancer, and then their dances, waits and partners.
pub fn rows(tab: BrowserTab) -> List<Text> {
  tab.click("So far")
  tab.texts(css(".so-far tbody td")).chunks(4).map(cells => cells.join(" "))
}

pub fn time_shown(tab: BrowserTab) -> List<Text> { tab.texts(css(".board :is(h2, .countdown)")) }

pub fn called(tab: BrowserTab) -> List<Text> { tab.texts(css(".call p")) }

pub fn drawn(tab: BrowserTab, selector: Str) -> List<Text> {
  tab.click("Circle")
  tab.texts(css(".room .token{selector}")).sorted_by(tag => (tag.size, tag))
}

// Those who are drawn a whole number of turns from the top.
pub fn drawn_at_top(tab: BrowserTab) -> List<Text> {
  turns = List.filled_by(5, laps => "[style*='rotate({360 * laps}deg)']")
  drawn(tab, ":is({turns.join(", ")})").sorted()
}
