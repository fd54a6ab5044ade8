// The state of a class that's being run, and all that changes it.
import /site/src/rules/attendance { Attendance, Refusal, Request }
import /site/src/rules/plan { Plan }
import /site/src/rules/rotation { Step }
import /site/src/rules/stopwatch { Stopwatch, progress }
import ./bell { read_clock_and_ring }
import ./device { Device }

// How long the call to change partners stays up at the start of a round.
const change_seconds = 5

// What's shown beside the countdown.
pub table Pane | title: Str {
  circle       | "Circle"
  entries      | "Arrive or leave"
  so_far       | "So far"
}

// Whatever goes by the clock. A control that's added here gets all that `handle` does.
pub type Event =
  | tick
  | return_to_tab
  | start_or_pause
  | go_to(round: Size)
  | enter(Request)
  | pick(Step)
  | show(Pane)

// A browser gives a page its sound only at a press, and may take it away again at any time.
table asks_for_sound(event: Event, is_under_way: Bool) -> Bool {
  :tick    | _     => false
  :show(_) | false => false
  _        | _     => true
}

pub helper running_class(plan: Plan) {
  var watch = Stopwatch()
  pub var has_bell = true
  pub var pane = Pane.circle
  pub var attendance = Attendance(plan)
  var has_had_entries = false

  // Why the last request or pick was refused, and in which round.
  var refused: (Refusal, Size)? = none

  // The call would send the dancers the wrong way in a round that the class has gone back to.
  var gone_back_to: Size? = none

  live at = progress(plan.timing, @watch.elapsed_ms)
  pub live round = @at.round
  pub live seconds_left = @at.seconds_left
  pub live phase = @watch.phase(plan.timing, @has_had_entries)
  pub live is_under_way = @phase is :running | :paused

  pub live refusal: Refusal? = if @refused is some((why, when)) and when == @round {
    why
  } else {
    none
  }

  live seconds_in = plan.timing.round_seconds() - @seconds_left
  live has_gone_on = @round > 0 and @gone_back_to != @round
  pub live is_changing = @phase == :running and @has_gone_on and @seconds_in < change_seconds

  // The clock is read first, so that a round which has begun is never altered, and a change which
  // passed in silence isn't rung as the sound returns.
  pub fn handle(event: Event) {
    round_before = @round
    (caught_up, now_ms) = read_clock_and_ring(@watch, plan.timing, @has_bell)
    @watch = caught_up
    if asks_for_sound(event, @is_under_way) { Device.prepare_bell() }
    match event {
      :tick | :return_to_tab => {}
      :start_or_pause => @watch.toggle(now_ms)
      :go_to(round) => {
        @gone_back_to = if round < round_before { round } else { none }
        @refused = none
        @watch.set(round * plan.timing.round_seconds() * 1000, now_ms)
      }
      :enter(request) => {
        @attendance.enter(@round, request) catch why { return refuse(why) }
        @refused = none
        @has_had_entries = true
      }
      :pick(step) => {
        @attendance.pick(@round, step) catch why { return refuse(why) }
        @refused = none
      }
      :show(pane) => {
        @pane = pane
        return
      }
    }

    // Dancers need the drawing to find their new places. The returns above keep it from hiding the
    // reason for a refusal, or a pane that this same press chose.
    if @pane == :entries and @attendance.goes_into_new_circle(round_before, @round) {
      @pane = :circle
    }
  }

  fn refuse(why: Refusal) { @refused = (why, @round) }

  // A claim in app.stet sees to it that the teacher has been asked.
  pub fn start_over() {
    @attendance = Attendance(plan)
    @has_had_entries = false
    handle(:go_to(0))
  }

  // This isn't an Event, since it doesn't go by the clock: it's in time for any bell not yet rung.
  pub fn set_bell(is_on: Bool) {
    @has_bell = is_on
    Device.prepare_bell()
  }
}
