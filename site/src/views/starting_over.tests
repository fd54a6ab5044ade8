// "Start over" takes the place of "Pause" at the last bell, so it may be pressed by mistake.
import test_tabs { BrowserTab, css, wait }
import ./teaching { called, enter, pane_shown, rows, skip_ahead, start_class, time_shown }

with test_tabs

const question = "Start the class over?"

test "Start over asks first, and only a yes drops the class" {
  set_time_limit(120s)
  tab = start_class("")
  skip_ahead(tab, 2)
  enter(tab, "A leader arrives")
  skip_ahead(tab, 7)
  wait(181s)
  tab.click("So far")
  figures = rows(tab)
  expect figures.has("L9 7 0 7") and figures.has("F4 7 3 6")
  for is_by_key in [false, true] {
    tab.click("Start over")
    expect tab.is_visible(question)
    if is_by_key { tab.press("escape") } else { tab.click("Not now") }
    expect not tab.is_visible(question) and tab.count(css(".timer:modal")) == 1
    expect called(tab)[0] == "That's the last dance!" and rows(tab) == figures
  }

  // The time that's taken to answer doesn't come off round 1.
  tab.click("Start over")
  wait(10s)
  tab.click("Start it over")
  expect time_shown(tab) == ["Round 1 of 10", "3:00"] and tab.is_visible("Pause")
  expect called(tab)[0] == "F4, F8 and F11 sit out."
  expect rows(tab).size == 19 and not rows(tab).any(row => row.starts_with("L9"))
  wait(1500ms)
  expect time_shown(tab)[1] == "2:59"
}

test "starting over keeps the bell's switch and the tab, and closing the timer doesn't" {
  set_time_limit(120s)
  tab = start_class("")
  tab.click("Ring at each change")
  tab.click("So far")
  skip_ahead(tab, 9)
  wait(181s)
  tab.click("Start over")
  tab.click("Start it over")
  expect time_shown(tab) == ["Round 1 of 10", "3:00"]
  expect not tab.is_checked("Ring at each change") and pane_shown(tab) == "So far"
  for button in ["Close the timer", "End it", "Run the class"] { tab.click(button) }
  expect tab.is_checked("Ring at each change") and pane_shown(tab) == "Circle"
}

// The class is over, and the main button has the focus.
fn after_the_last_dance(width: Int, height: Int) -> BrowserTab {
  tab = start_class("?leaders=1&followers=2&step=1&minutes=1&seconds=30")
  tab.resize(width, height)
  enter(tab, "A leader arrives")
  tab.click("So far")
  tab.focus("Pause")
  wait(61s)
  tab
}

type Slip = double_click | press_thrice(key: Text) | hold(key: Text) | hold_escape

test "no repeated or held press drops the class, on any screen" {
  set_time_limit(120s)
  slip: Slip = each(
    :double_click,
    :press_thrice("enter"),
    :press_thrice("space"),
    :hold("enter"),
    :hold_escape,
  )
  (width, height) = each((1280, 800), (320, 568), (568, 320))
  tab = after_the_last_dance(width, height)
  match slip {
    :double_click => tab.double_click("Start over")
    :press_thrice(key) => for _ in 0..3 { tab.press(key) }
    :hold(key) => hold(tab, key)
    :hold_escape => {
      tab.click("Start over")
      hold(tab, "escape")
    }
  }

  if tab.is_visible(question) { tab.click("Not now") }
  expect time_shown(tab) == ["Round 2 of 2", "0:00"]
  expect rows(tab) == ["L1 2 0 2", "L2 1 0 1", "F1 2 0 2", "F2 1 1 1"]
}

test "once Escape has declined and been let go, the next one closes the finished class" {
  tab = after_the_last_dance(1280, 800)
  tab.click("Start over")
  hold(tab, "escape")
  expect tab.is_focused("Start over")
  tab.press("escape")
  expect time_shown(tab) == []
}

fn hold(tab: BrowserTab, key: Str) {
  tab.key_down(key)
  for _ in 0..3 { tab.key_repeat(key) }
  tab.key_up(key)
}
