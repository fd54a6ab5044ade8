// How far a class has got. It goes by the clock and not by counting ticks, so it stays right while
// a phone sleeps or a tab is hidden.
import ./timing { Timing }

// `banked_ms` is the time from before the present run, which began at `started_ms`.
pub type Stopwatch { banked_ms: Size = 0, started_ms: Int? = none }

pub fn Stopwatch.new() -> Stopwatch { Stopwatch {} }

pub fn Stopwatch.is_running(self) -> Bool { @started_ms is not none }

// The device's clock may be set back while the watch runs.
pub fn Stopwatch.elapsed_ms(self, now_ms: Int) -> Size {
  @banked_ms + max(now_ms - (@started_ms else now_ms), 0)
}

pub fn Stopwatch.toggle(edit self, now_ms: Int) {
  claim @is_running() != old @is_running()
  claim @elapsed_ms(now_ms) == old @elapsed_ms(now_ms)

  @banked_ms = @elapsed_ms(now_ms)
  @started_ms = if @is_running() { none } else { now_ms }
}

pub fn Stopwatch.set(edit self, elapsed_ms: Size, now_ms: Int) {
  claim @is_running() == old @is_running() and @elapsed_ms(now_ms) == elapsed_ms

  @banked_ms = elapsed_ms
  if @is_running() { @started_ms = now_ms }
}

// A running watch keeps pace with the clock, and a paused one stands still.
pub proof fn keeps_time(watch: Stopwatch, early_ms: Int, late_ms: Int) {
  require (watch.started_ms else early_ms) <= early_ms <= late_ms
  claim if watch.elapsed_ms(early_ms) returns early and watch.elapsed_ms(late_ms) returns late {
    late - early == if watch.is_running() { late_ms - early_ms } else { 0 }
  }
}

// A finished class stays on its last round, with no time left.
pub data Progress { round: Size, seconds_left: Size }

pub fn Progress.is_finished(self) -> Bool { @seconds_left == 0 }

pub fn progress(timing: Timing, elapsed_ms: Size) -> Progress {
  claim never panics
  claim result.round < timing.rounds() and result.seconds_left <= timing.round_seconds()
  claim result.is_finished() == (elapsed_ms >= timing.rounds() * timing.round_seconds() * 1000)

  // The countdown is the time until this round ends, rounded up to a second.
  spec ms_left = (result.round + 1) * timing.round_seconds() * 1000 - elapsed_ms
  claim result.seconds_left == max(ms_left, 0).ceil_div(1000)
  claim if result.is_finished() { result.round == timing.rounds() - 1 }

  (seconds, length) = (elapsed_ms / 1000, timing.round_seconds())
  if seconds / length >= timing.rounds() {
    return Progress { round: timing.rounds() - 1, seconds_left: 0 }
  }

  Progress { round: seconds / length, seconds_left: length - seconds % length }
}

pub type Phase = ready | running | paused | finished

pub fn Stopwatch.phase(self, timing: Timing, now_ms: Int) -> Phase {
  if progress(timing, @elapsed_ms(now_ms)).is_finished() { return :finished }
  if @is_running() { return :running }
  if @banked_ms == 0 { :ready } else { :paused }
}
