// "Start over" takes the place of "Pause" at the last bell, so it may be pressed by mistake.
import test_tabs { css, wait }
import ./teaching { called, enter, rows, skip_ahead, start_class, time_shown }

with test_tabs

const question = "Start the class over?"

test "Start over asks first, and only a yes drops the class" {
  set_time_limit(120s)
  tab = start_class("")
  skip_ahead(tab, 2)
  enter(tab, "A leader arrives")
  skip_ahead(tab, 7)
  wait(181s)
  figures = rows(tab)
  expect figures.has("L9 7 0 7") and figures.has("F4 7 3 6")
  for is_by_key in [false, true] {
    tab.click("Start over")
    expect tab.is_visible(question)
    if is_by_key { tab.press("escape") } else { tab.click("Not now") }
    expect not tab.is_visible(question) and tab.count(css(".timer:modal")) == 1
    expect called(tab)[0] == "That's the last dance!" and rows(tab) == figures
  }

  // The time that's taken to answer doesn't come off round 1.
  tab.click("Start over")
  wait(10s)
  tab.click("Start it over")
  expect time_shown(tab) == ["Round 1 of 10", "3:00"] and tab.is_visible("Pause")
  expect called(tab)[0] == "F4, F8 and F11 sit out."
  expect rows(tab).size == 19 and not rows(tab).any(row => row.starts_with("L9"))
  wait(1500ms)
  expect time_shown(tab)[1] == "2:59"
}
