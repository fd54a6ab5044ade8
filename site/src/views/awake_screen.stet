// Keeps the screen on while a class is running.
import ./class_state { running_class }
import ./device { Device }

// Lets the screen sleep again when it's dropped, however the timer stops.
unique type ScreenHold {} cleanup Device.keep_awake(false)

pub helper awake_screen(class: running_class) {
  // The browser lets the screen go whenever the tab is hidden, so it's asked again on each return.
  task hold_the_screen {
    run while class.phase == :running

    _hold = ScreenHold {}
    loop {
      Device.keep_awake(true)
      await Window.wait_for(["visibilitychange"])
    }
  }
}
