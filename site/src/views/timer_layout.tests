// Where the timer's parts fall in the window.
import random
import test_tabs { BrowserTab, css, wait }
import ./teaching { called, enter, skip_ahead, start_class, time_shown }

with test_tabs

// Each tab, and what could be too wide while it's showing.
const panes = [
  ("Circle", ".room, .board"),
  ("Arrive or leave", ".entries .scroller"),
  ("So far", ".figures"),
]

fn expect_the_countdown_and_call_in_sight(tab: BrowserTab, width: Int, height: Int) {
  for box in tab.bounding_boxes(css(".countdown, .call p")) {
    expect box.x >= 0.0 and box.x + box.width <= F64(width)
    expect box.y >= 0.0 and box.y + box.height <= F64(height)
  }

  expect not tab.overflows_horizontally(css(".timer"))
}

test "a countdown of 14:47 and its call fit half of a screen" {
  tab = start_class("?minutes=60&seconds=900")
  tab.resize(960, 940)
  wait(13s)
  expect time_shown(tab) == ["Round 1 of 4", "14:47"]
  expect called(tab) == ["F4, F8 and F11 sit out.", "Next: Followers move 2 places clockwise."]
  expect_the_countdown_and_call_in_sight(tab, 960, 940)
}

test "the longest countdown fits a window that's nearly square, and a small phone" {
  tab = start_class("?minutes=60&seconds=1800")
  expect time_shown(tab) == ["Round 1 of 2", "30:00"]
  for (width, height) in [(1000, 900), (884, 800), (841, 701), (320, 568)] {
    tab.resize(width, height)
    expect_the_countdown_and_call_in_sight(tab, width, height)
  }
}

// The shapes on either side of square are the tightest, so each width is tried in those too.
fn windows(seed: u64) -> List<(Int, Int)> {
  var dice = random.new(seed)
  widths = [320, 567, 568, 640, 320 + dice.below(400), 720 + dice.below(1800)]
  widths.flat_map(width => [(width, width), (width, width - 1), (width, 256 + dice.below(1200))])
}

// A countdown has four characters or five. The largest class has the longest call.
test "nothing in the timer has to be scrolled sideways, in any window from 320 pixels wide" {
  set_time_limit(120s)
  (seed, query): (u64, Text) = each(
    (1, "?leaders=3&followers=4&seconds=599"),
    (2, "?minutes=60&seconds=1800"),
    (3, "?leaders=41&followers=59&step=58&minutes=180&seconds=600"),
  )
  tab = start_class(query)
  enter(tab, "A leader arrives")
  for (pane, content) in panes {
    tab.click(pane)
    for (width, height) in windows(seed) {
      tab.resize(width, height)
      expect not tab.overflows_horizontally(css(".timer, .pane, .board [role=tablist], {content}"))
      for box in tab.bounding_boxes(css(".countdown, .call p")) {
        expect box.x >= 0.0 and box.x + box.width <= F64(width)
      }
    }
  }
}

test "on a phone, the countdown and a new circle's news stay in sight beside each pane" {
  set_time_limit(120s)
  tab = start_class("?minutes=9")
  enter(tab, "L1 leaves")
  enter(tab, "A follower arrives")
  tab.click("Pause")
  skip_ahead(tab, 1)
  for _ in 0..6 { enter(tab, "A leader arrives") }
  for (width, height) in [(320, 568), (390, 740), (568, 320), (740, 360)] {
    tab.resize(width, height)
    (last_tab, close) = (tab.bounding_box("So far"), tab.bounding_box("Close the timer"))
    expect last_tab.x + last_tab.width <= close.x or last_tab.y >= close.y + close.height
    for (pane, content) in panes {
      tab.click(pane)
      expect not tab.overflows_horizontally(css(content))
      for selector in [".pane", ".countdown", ".news"] {
        box = tab.bounding_box(css(selector))
        expect box.y >= 0.0 and box.y + box.height <= F64(height)
      }
    }
  }
}
