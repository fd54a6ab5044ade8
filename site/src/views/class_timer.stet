// The plan put to work: a countdown that's large enough to read across the room.
import icons { Icon }
import router
import widgets/dialog
import widgets/tabs
import /site/src/rules/plan { Plan }
import /site/src/rules/stopwatch { Phase }
import /site/src/rules/timing { clock }
import ./bell { read_clock_and_ring }
import ./call { Call }
import ./class_state { Pane, running_class }
import ./device { Device }
import ./entries { Entries }
import ./floor { Floor }
import ./so_far { SoFar }

// Lets the screen sleep again when it's dropped, however the timer stops.
unique type ScreenHold {} cleanup Device.keep_awake(false)

pub view ClassTimer(plan: Plan, on.close) {
  live class = running_class(plan)
  live lineup = @class.attendance.lineups[@class.round]

  // No other reading of the clock can swallow a bell, in this view or in anything that it starts.
  claim never uses Clock.now except [read_clock_and_ring]

  task tick {
    run while @class.phase == :running

    loop {
      await sleep(200ms)
      @class.handle(:tick)
    }
  }

  // In a hidden tab, a sleep may last a minute, and the bell can't wait that long.
  task tick_with_the_sound {
    run while @class.phase == :running

    while await Device.next_beat() is :beat {
      @class.handle(:tick)
      if @class.phase == :finished { return }
    }
  }

  // The browser lets the screen go whenever the tab is hidden, so it's asked again on each return.
  task hold_the_screen {
    run while @class.phase == :running

    _hold = ScreenHold {}
    loop {
      Device.keep_awake(true)
      await Window.wait_for(["visibilitychange"])
    }
  }

  task get_the_sound_back {
    run while @class.is_under_way

    loop {
      await Window.wait_for(["visibilitychange"])
      if Window.is_visible() { @class.handle(:return_to_tab) }
    }
  }

  task guard_the_class {
    run while @class.is_under_way

    await router.ask_before_leaving("The class timer will stop. Leave anyway?")
  }

  action ask_to_start_over() {
    skip if running

    is_sure = await dialog.confirm(
      "Start the class over?",
      detail: "This clears the dances so far, and any entries and picks.",
      accept: "Start it over",
      decline: "Not now",
      is_destructive: true,
    )
    if is_sure { @class.start_over() }
  }

  action leave() {
    skip if running

    if @class.is_under_way {
      Device.prepare_bell()
      is_sure = await dialog.confirm("End the class?", accept: "End it", decline: "Keep going")
      if not is_sure {
        Device.prepare_bell()
        return
      }
    }

    await on.close()
  }

  // It runs until the key is let go. A held Escape repeats, and once it had declined to start over,
  // it would go on to close the finished class.
  action hold_escape() {
    skip if running

    await Window.wait_for(["keyup", "blur"])
  }

  // A browser limits how often a dialog may refuse Escape between clicks, so it never gets the key.
  // Stopping an action takes its question away.
  task take_escape {
    loop {
      await Window.wait_for_key("Escape")
      if ask_to_start_over.running {
        ask_to_start_over.stop()
        hold_escape()
      } else if leave.running {
        leave.stop()
      } else if not hold_escape.running {
        leave()
      }
    }
  }

  <dialog.Dialog class="timer dark" aria-label="Class timer" on.close={leave()}>
    <div class="room" class.changing={@class.is_changing}>
      <button class="ghost icon leave" aria-label="Close the timer" on.click={leave()}>
        <Icon name={icons.x}/>
      </button>
      <tabs.Panel id="timer-panes" class="pane">
        match @class.pane {
          // Each circle has a floor of its own, since nobody glides from one to another.
          :circle => <Floor
            key={@class.round - @lineup.turns}
            rotation={@lineup.rotation()}
            lineup={@lineup}
            round={@class.round}
            glides={@class.round > 0}
          />
          :entries => <Entries
            attendance={@class.attendance}
            round={@class.round}
            phase={@class.phase}
            refusal={@class.refusal}
            on.enter={@class.handle(:enter(value))}
          />
          :so_far => <SoFar attendance={@class.attendance} round={@class.round}/>
        }
      </tabs.Panel>
      <div class="board">
        <tabs.Tabs
          id="timer-panes"
          aria-label="Show"
          items={Pane.all}
          selected={@class.pane}
          on.select={@class.handle(:show(value))}
        >
          view label(item) { {item.title} }
        </tabs.Tabs>
        <h2>"Round {@class.round + 1} of {plan.timing.rounds()}"</h2>
        <p
          class="countdown"
          role="timer"
          style.--characters={clock(plan.timing.round_seconds()).size}
        >
          {clock(@class.seconds_left)}
        </p>
        <progress
          aria-label="Time left in this round"
          max={plan.timing.round_seconds()}
          value={@class.seconds_left}
        ></progress>
        <Call
          attendance={@class.attendance}
          round={@class.round}
          is_finished={@class.phase == :finished}
          is_changing={@class.is_changing}
        />
        <Buttons
          phase={@class.phase}
          round={@class.round}
          on.toggle={@class.handle(:start_or_pause)}
          on.go={@class.handle(:go_to(value))}
          on.start_over={ask_to_start_over()}
        />
        <label>
          <input
            type="checkbox"
            role="switch"
            checked={@class.has_bell}
            on.change={@class.set_bell(checked)}
          />
          "Ring at each change"
        </label>
      </div>
    </div>
  </dialog.Dialog>
}

table main_label(phase: Phase) -> Str {
  :ready    => "Start"
  :running  => "Pause"
  :paused   => "Resume"
  :finished => "Start over"
}

view Buttons(phase: Phase, round: Size, on.toggle, on.go: Size, on.start_over) {
  <div class="buttons">
    <button aria-label="Go back a round" disabled={round == 0} on.click={on.go(round - 1)}>
      <Icon name={icons.skip_back}/>
    </button>
    <button
      class="primary"
      autofocus
      on.click={if phase == :finished { on.start_over() } else { on.toggle() }}
    >
      {main_label(phase)}
    </button>
    <button
      aria-label="Skip ahead a round"
      disabled={phase == :finished}
      on.click={on.go(round + 1)}
    >
      <Icon name={icons.skip_forward}/>
    </button>
  </div>
}
