// The plan put to work: a countdown that's large enough to read across the room.
import icons { Icon }
import widgets/dialog
import widgets/tabs
import /site/src/rules/plan { Plan }
import /site/src/rules/stopwatch { Phase }
import /site/src/rules/timing { clock }
import ./awake_screen { awake_screen }
import ./bell { read_clock_and_ring }
import ./call { Call }
import ./class_state { Pane, running_class }
import ./entries { Entries }
import ./floor { LineupFloor }
import ./questions { timer_questions }
import ./so_far { SoFar }
import ./ticker { ticker }

pub view ClassTimer(plan: Plan, on.close) {
  live class = running_class(plan)
  live _ticker = ticker(@class)
  live _screen = awake_screen(@class)
  live questions = timer_questions(@class, on.close: on.close())
  live lineup = @class.attendance.lineups[@class.round]

  // No other reading of the clock can swallow a bell, in this view or in anything that it starts.
  claim never uses Clock.now except [read_clock_and_ring]

  <dialog.Dialog class="timer dark" aria-label="Class timer" on.close={@questions.ask_to_close()}>
    <div class="room" class.changing={@class.is_changing}>
      <button
        class="ghost icon close-timer"
        aria-label="Close the timer"
        on.click={@questions.ask_to_close()}
      >
        <Icon name={icons.x}/>
      </button>
      <tabs.Panel id="timer-panes" class="pane">
        match @class.pane {
          :circle => <LineupFloor lineup={@lineup} round={@class.round}/>
          :entries => <Entries
            attendance={@class.attendance}
            round={@class.round}
            phase={@class.phase}
            refusal={@class.refusal}
            on.enter={@class.handle(:enter(value))}
            on.pick={@class.handle(:pick(value))}
          />
          :so_far => <SoFar attendance={@class.attendance} round={@class.round}/>
        }
      </tabs.Panel>
      <div class="board">
        <tabs.Tabs
          id="timer-panes"
          aria-label="Show"
          items={Pane.all}
          selected={@class.pane}
          on.select={@class.handle(:show(value))}
        >
          view label(item) { {item.title} }
        </tabs.Tabs>
        <h2>"Round {@class.round + 1} of {plan.timing.rounds()}"</h2>
        <p
          class="countdown"
          role="timer"
          style.--characters={clock(plan.timing.round_seconds()).size}
        >
          {clock(@class.seconds_left)}
        </p>
        <progress
          aria-label="Time left in this round"
          max={plan.timing.round_seconds()}
          value={@class.seconds_left}
        ></progress>
        <Call
          attendance={@class.attendance}
          round={@class.round}
          is_finished={@class.phase == :finished}
          is_changing={@class.is_changing}
        />
        <Buttons
          phase={@class.phase}
          round={@class.round}
          on.toggle={@class.handle(:start_or_pause)}
          on.go={@class.handle(:go_to(value))}
          on.start_over={@questions.ask_to_start_over()}
        />
        <label>
          <input
            type="checkbox"
            role="switch"
            checked={@class.has_bell}
            on.change={@class.set_bell(checked)}
          />
          "Ring at each change"
        </label>
      </div>
    </div>
  </dialog.Dialog>
}

table main_label(phase: Phase) -> Str {
  :ready    => "Start"
  :running  => "Pause"
  :paused   => "Resume"
  :finished => "Start over"
}

view Buttons(phase: Phase, round: Size, on.toggle, on.go: Size, on.start_over) {
  <div class="buttons">
    <button aria-label="Go back a round" disabled={round == 0} on.click={on.go(round - 1)}>
      <Icon name={icons.skip_back}/>
    </button>
    <button
      class="primary"
      autofocus
      on.click={if phase == :finished { on.start_over() } else { on.toggle() }}
    >
      {main_label(phase)}
    </button>
    <button
      aria-label="Skip ahead a round"
      disabled={phase == :finished}
      on.click={on.go(round + 1)}
    >
      <Icon name={icons.skip_forward}/>
    </button>
  </div>
}
