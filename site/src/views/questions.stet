// What the timer asks before it loses a class, and what Escape does.
import router
import widgets/dialog
import ./class_state { running_class }
import ./device { Device }

pub helper timer_questions(class: running_class, on.close) {
  task guard_the_class {
    run while class.is_under_way

    await router.ask_before_leaving("The class timer will stop. Leave anyway?")
  }

  pub action ask_to_start_over() {
    skip if running

    is_sure = await dialog.confirm(
      "Start the class over?",
      detail: "This clears the dances so far, and any entries and picks.",
      accept: "Start it over",
      decline: "Not now",
      is_destructive: true,
    )
    if is_sure { class.start_over() }
  }

  // Its presses may bring the sound back, as the timer's others do. They don't read the clock, so
  // the teacher is asked whenever the screen shows a class that's under way.
  pub action ask_to_close() {
    skip if running

    if class.is_under_way {
      Device.prepare_bell()
      is_sure = await dialog.confirm("End the class?", accept: "End it", decline: "Keep going")
      if not is_sure {
        Device.prepare_bell()
        return
      }
    }

    await on.close()
  }

  // It runs until the key is let go. A held Escape repeats, and once it had declined to start over,
  // it would go on to close the finished class.
  action hold_escape() {
    skip if running

    await Window.wait_for(["keyup", "blur"])
  }

  // A browser limits how often a dialog may refuse Escape between clicks, so it never gets the key.
  // Stopping an action takes its question away.
  task take_escape {
    loop {
      await Window.wait_for_key("Escape")
      if ask_to_start_over.running {
        ask_to_start_over.stop()
        hold_escape()
      } else if ask_to_close.running {
        ask_to_close.stop()
      } else if not hold_escape.running {
        ask_to_close()
      }
    }
  }
}
