// What keeps a class going between presses.
import ./class_state { running_class }
import ./device { Device }

pub helper ticker(class: running_class) {
  task tick {
    run while class.phase == :running

    loop {
      await sleep(200ms)
      class.handle(:tick)
    }
  }

  // In a hidden tab, a sleep may last a minute, and the bell can't wait that long.
  task tick_with_the_sound {
    run while class.phase == :running

    while await Device.next_beat() is :beat {
      class.handle(:tick)

      // A task that has ended the class runs on until it waits.
      if class.phase == :finished { return }
    }
  }

  task get_the_sound_back {
    run while class.is_under_way

    loop {
      await Window.wait_for(["visibilitychange"])
      if Window.is_visible() { class.handle(:return_to_tab) }
    }
  }
}
