// The plan put to work: a countdown that's large enough to read across the room.
import icons { Icon }
import router
import widgets/dialog
import widgets/tabs
import /site/src/rules/attendance { Attendance, Refusal, Request }
import /site/src/rules/plan { Plan }
import /site/src/rules/stopwatch { Phase, Progress, Stopwatch, is_bell_due, progress }
import /site/src/rules/timing { clock }
import ./call { Call }
import ./device { Device }
import ./entries { Entries }
import ./floor { Floor }
import ./so_far { SoFar }

// How long the call to change partners stays up at the start of a round.
const change_seconds = 5

// Lets the screen sleep again when it's dropped, however the timer stops.
unique type ScreenHold {} cleanup Device.keep_awake(false)

// What's shown beside the countdown.
table Pane | title: Str {
  circle   | "Circle"
  entries  | "Arrive or leave"
  so_far   | "So far"
}

pub view ClassTimer(plan: Plan, on.close) {
  var watch = Stopwatch()
  var has_bell = true
  var pane = Pane.circle
  var attendance = Attendance(plan)
  var has_had_entries = false

  // Why the last request was refused, and in which round.
  var refused: (Refusal, Size)? = none

  // The call would send the dancers the wrong way in a round that the class has gone back to.
  var gone_back_to: Size? = none

  live at = progress(plan.timing, @watch.elapsed_ms)
  live round = @at.round
  live lineup = @attendance.lineups[@round]
  live phase = @watch.phase(plan.timing, @has_had_entries)
  live is_under_way = @phase is :running | :paused
  live seconds_in = plan.timing.round_seconds() - @at.seconds_left
  live has_gone_on = @at.round > 0 and @gone_back_to != @at.round
  live is_changing = @phase == :running and @has_gone_on and @seconds_in < change_seconds

  // Any reading of the clock may find that a round has ended, so only the code that rings reads it.
  claim never uses Clock.now except [read_clock]

  // A press goes by the reading that this returns, since a round could end before a second one.
  fn read_clock() -> Int {
    (before_ms, now_ms) = (@watch.elapsed_ms, Clock.now().ms())
    @watch.catch_up(now_ms)
    if @has_bell and is_bell_due(plan.timing, before_ms, @watch.elapsed_ms) {
      Device.ring_bell(@at.is_finished())
    }

    now_ms
  }

  // Dancers need the drawing to find their new places.
  fn show_any_new_circle(since: Size) {
    if @pane == :entries and @attendance.goes_into_new_circle(since, @round) { @pane = :circle }
  }

  // Several tasks call this, and any may be the one that ends the class.
  fn catch_up() {
    if @phase != :running { return }
    round_before = @round
    _ = read_clock()
    show_any_new_circle(round_before)
  }

  task tick {
    run while @phase == :running

    loop {
      await sleep(200ms)
      catch_up()
    }
  }

  // In a hidden tab, a sleep may last a minute, and the bell can't wait that long.
  task tick_with_the_sound {
    run while @phase == :running

    while await Device.next_beat() is :beat {
      catch_up()
      if @at.is_finished() { return }
    }
  }

  // The browser lets the screen go whenever the tab is hidden, so it's asked again on each return.
  task hold_the_screen {
    run while @phase == :running

    _hold = ScreenHold {}
    loop {
      Device.keep_awake(true)
      await Window.wait_for(["visibilitychange"])
    }
  }

  // It catches up first, so that a change which passed in silence isn't rung as the sound returns.
  task get_the_sound_back {
    run while @is_under_way

    loop {
      await Window.wait_for(["visibilitychange"])
      if Window.is_visible() {
        catch_up()
        Device.prepare_bell()
      }
    }
  }

  task guard_the_class {
    run while @is_under_way

    await router.ask_before_leaving("The class timer will stop. Leave anyway?")
  }

  fn start_or_pause() {
    round_before = @round
    now_ms = read_clock()
    Device.prepare_bell()
    @watch.toggle(now_ms)
    show_any_new_circle(round_before)
  }

  fn go_to(round: Size) {
    round_before = @round
    now_ms = read_clock()
    Device.prepare_bell()
    @gone_back_to = if round < round_before { round } else { none }
    @refused = none
    @watch.set(round * plan.timing.round_seconds() * 1000, now_ms)
    show_any_new_circle(round_before)
  }

  fn start_over() {
    @attendance = Attendance(plan)
    @has_had_entries = false
    go_to(0)
  }

  action ask_to_start_over() {
    skip if running

    is_sure = await dialog.confirm(
      "Start the class over?",
      detail: "This clears the dances so far, and any entries and picks.",
      accept: "Start it over",
      decline: "Not now",
      is_destructive: true,
    )
    if is_sure { start_over() }
  }

  // It catches up first, so that a round which has begun by the clock is never altered.
  fn enter(request: Request) {
    catch_up()
    Device.prepare_bell()
    @attendance.enter(@round, request) catch refusal {
      @refused = (refusal, @round)

      // Catching up may have switched to the circle, which would hide the reason.
      @pane = :entries
      return
    }

    @refused = none
    @has_had_entries = true
  }

  // It catches up first, so that a change which has already come doesn't undo the teacher's choice.
  fn show(pane: Pane) {
    catch_up()
    if @is_under_way { Device.prepare_bell() }
    @pane = pane
  }

  action leave() {
    skip if running

    if @is_under_way {
      Device.prepare_bell()
      is_sure = await dialog.confirm("End the class?", accept: "End it", decline: "Keep going")
      if not is_sure {
        Device.prepare_bell()
        return
      }
    }

    await on.close()
  }

  // It runs until the key is let go. A held Escape repeats, and once it had declined to start over,
  // it would go on to close the finished class.
  action hold_escape() {
    skip if running

    await Window.wait_for(["keyup", "blur"])
  }

  // A browser limits how often a dialog may refuse Escape between clicks, so it never gets the key.
  // Stopping an action takes its question away.
  task take_escape {
    loop {
      await Window.wait_for_key("Escape")
      if ask_to_start_over.running {
        ask_to_start_over.stop()
        hold_escape()
      } else if leave.running {
        leave.stop()
      } else if not hold_escape.running {
        leave()
      }
    }
  }

  <dialog.Dialog class="timer dark" aria-label="Class timer" on.close={leave()}>
    <div class="room" class.changing={@is_changing}>
      <button class="ghost icon leave" aria-label="Close the timer" on.click={leave()}>
        <Icon name={icons.x}/>
      </button>
      <tabs.Panel id="timer-panes" class="pane">
        match @pane {
          // Each circle has a floor of its own, since nobody glides from one to another.
          :circle => <Floor
            key={@round - @lineup.turns}
            rotation={@lineup.rotation()}
            lineup={@lineup}
            round={@round}
            glides={@round > 0}
          />
          :entries => <Entries
            attendance={@attendance}
            round={@round}
            phase={@phase}
            refusal={
              if @refused is some((refusal, when)) and when == @round { refusal } else { none }
            }
            on.enter={enter(value)}
          />
          :so_far => <SoFar attendance={@attendance} round={@round}/>
        }
      </tabs.Panel>
      <div class="board">
        <tabs.Tabs
          id="timer-panes"
          aria-label="Show"
          items={Pane.all}
          selected={@pane}
          on.select={show(value)}
        >
          view label(item) { {item.title} }
        </tabs.Tabs>
        <h2>"Round {@at.round + 1} of {plan.timing.rounds()}"</h2>
        <p
          class="countdown"
          role="timer"
          style.--characters={clock(plan.timing.round_seconds()).size}
        >
          {clock(@at.seconds_left)}
        </p>
        <progress
          aria-label="Time left in this round"
          max={plan.timing.round_seconds()}
          value={@at.seconds_left}
        ></progress>
        <Call
          attendance={@attendance}
          round={@round}
          is_finished={@phase == :finished}
          is_changing={@is_changing}
        />
        <Buttons
          phase={@phase}
          round={@at.round}
          on.toggle={start_or_pause()}
          on.go={go_to(value)}
          on.start_over={ask_to_start_over()}
        />
        <label>
          <input
            type="checkbox"
            role="switch"
            checked={edit @has_bell}
            on.change={Device.prepare_bell()}
          />
          "Ring at each change"
        </label>
      </div>
    </div>
  </dialog.Dialog>
}

table main_label(phase: Phase) -> Str {
  :ready    => "Start"
  :running  => "Pause"
  :paused   => "Resume"
  :finished => "Start over"
}

view Buttons(phase: Phase, round: Size, on.toggle, on.go: Size, on.start_over) {
  <div class="buttons">
    <button aria-label="Go back a round" disabled={round == 0} on.click={on.go(round - 1)}>
      <Icon name={icons.skip_back}/>
    </button>
    <button
      class="primary"
      autofocus
      on.click={if phase == :finished { on.start_over() } else { on.toggle() }}
    >
      {main_label(phase)}
    </button>
    <button
      aria-label="Skip ahead a round"
      disabled={phase == :finished}
      on.click={on.go(round + 1)}
    >
      <Icon name={icons.skip_forward}/>
    </button>
  </div>
}
