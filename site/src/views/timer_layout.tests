// Where the timer's parts fall in the window.
import test_tabs { BrowserTab, css, wait }
import ./teaching { called, start_class, time_shown }

with test_tabs

fn expect_the_countdown_and_call_in_sight(tab: BrowserTab, width: Int, height: Int) {
  for box in tab.bounding_boxes(css(".countdown, .call p")) {
    expect box.x >= 0.0 and box.x + box.width <= F64(width)
    expect box.y >= 0.0 and box.y + box.height <= F64(height)
  }

  expect not tab.overflows_horizontally(css(".timer"))
}

test "a countdown of 14:47 and its call fit half of a screen" {
  tab = start_class("?minutes=60&seconds=900")
  tab.resize(960, 940)
  wait(13s)
  expect time_shown(tab) == ["Round 1 of 4", "14:47"]
  expect called(tab) == ["F4, F8 and F11 sit out.", "Next: Followers move 2 places clockwise."]
  expect_the_countdown_and_call_in_sight(tab, 960, 940)
}

test "the longest countdown fits a window that's nearly square, and a small phone" {
  tab = start_class("?minutes=60&seconds=1800")
  expect time_shown(tab) == ["Round 1 of 2", "30:00"]
  for (width, height) in [(1000, 900), (884, 800), (841, 701), (320, 568)] {
    tab.resize(width, height)
    expect_the_countdown_and_call_in_sight(tab, width, height)
  }
}
