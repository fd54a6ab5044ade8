// What the tests do in the timer, and then what they read there. Reading presses nothing.
import test_tabs { BrowserTab, css, open_tab, wait }

pub const three_short_rounds = "?minutes=1&seconds=20"

// The query is empty for the salsa class.
pub fn open_timer(query: Str) -> BrowserTab {
  tab = open_tab("/{query}")
  tab.click("Run the class")
  tab
}

// It leaves the class half a second in, so that a wait of whole seconds never ends as a round does.
pub fn start_class(query: Str) -> BrowserTab {
  tab = open_timer(query)
  tab.click("Start")
  wait(500ms)
  tab
}

pub fn skip_ahead(tab: BrowserTab, rounds: Int) {
  for _ in 0..rounds { tab.click("Skip ahead a round") }
}

pub fn go_back(tab: BrowserTab, rounds: Int) {
  for _ in 0..rounds { tab.click("Go back a round") }
}

// Such as "A leader arrives", "F5 leaves" or "F5 comes back".
pub fn enter(tab: BrowserTab, entry: Str) {
  tab.click("Arrive or leave")
  if entry.cut(' ') is (tag, some(verb)) and tag != "A" { tab.type("Who {verb}?", tag) }
  tab.click(entry)
}

pub fn pick(tab: BrowserTab, step: Int) { tab.type("New circle's step", "{step}") }

pub fn time_shown(tab: BrowserTab) -> List<Text> { tab.texts(css(".board > :is(h2, p)")) }

pub fn round_shown(tab: BrowserTab) -> Int {
  time_shown(tab)[0].words().list()[1].to_int() else panic("the heading has the round's number")
}

pub fn called(tab: BrowserTab) -> List<Text> { tab.texts(css(".call p")) }

pub fn pane_shown(tab: BrowserTab) -> Text {
  tab.texts(css(".board [aria-selected=true]")).join("")
}

// A pane that isn't showing would seem to be empty, so reading one fails the test.
pub fn texts_in(tab: BrowserTab, pane: Str, selector: Str) -> List<Text> {
  expect pane_shown(tab) == pane
  tab.texts(css(selector))
}

pub fn listed(tab: BrowserTab) -> List<Text> {
  texts_in(tab, "Arrive or leave", ".entries li span")
}

pub fn reasons(tab: BrowserTab) -> List<Text> {
  texts_in(tab, "Arrive or leave", ".entries .alert")
}

// Each has a dancer, and then their dances, waits and partners.
pub fn rows(tab: BrowserTab) -> List<Text> {
  texts_in(tab, "So far", ".so-far tbody td").chunks(4).map(cells => cells.join(" "))
}

pub fn drawn(tab: BrowserTab, selector: Str) -> List<Text> {
  texts_in(tab, "Circle", ".room .token{selector}").sorted_by(tag => (tag.size, tag))
}

// How many places clockwise from the top a dancer is drawn, counting a mover's laps. It comes from
// an angle, which a browser may round.
fn places_drawn(tab: BrowserTab, tag: Str) -> Int {
  style = tab.attribute(css(".room [data-dancer={tag}]"), "style") else panic("it has a style")
  (_, some(rest)) = style.cut_text("rotate(") else panic("it's rotated into place")
  degrees = rest.cut_text("deg").0.to_float() else panic("its angle is a number")
  places = degrees / 360.0 * F64(tab.count(css(".room .spot")))
  expect (places - places.round()).abs() < 0.001
  places.round().to_int() else panic("its angle is finite")
}

pub fn drawn_at(tab: BrowserTab, places_from_top: Int) -> List<Text> {
  drawn(tab, "").filter(tag => places_drawn(tab, tag) == places_from_top).sorted()
}

pub fn drawn_at_top(tab: BrowserTab) -> List<Text> {
  lap = tab.count(css(".room .spot"))
  drawn(tab, "").filter(tag => places_drawn(tab, tag) % lap == 0).sorted()
}
