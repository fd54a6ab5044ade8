import test_tabs { wait }
import ./device { QuietDevice, is_kept_awake }
import ./teaching { open_timer, start_class, three_short_rounds }

with test_tabs
with Device = QuietDevice {}

test "the screen is kept on only while the timer runs" {
  tab = open_timer(three_short_rounds)
  expect not is_kept_awake()
  tab.click("Start")
  expect is_kept_awake()
  wait(1s)
  tab.click("Pause")
  expect not is_kept_awake()
  tab.click("Resume")
  tab.click("Close the timer")
  tab.click("End it")
  expect not is_kept_awake()
}

test "the screen is asked for again when the tab comes back, and let go at the end" {
  tab = start_class(three_short_rounds)
  tab.hide()
  asked = Device.keep_awake.calls.size
  tab.show()
  expect Device.keep_awake.calls.size == asked + 1 and is_kept_awake()
  wait(61s)
  expect not is_kept_awake()
}
