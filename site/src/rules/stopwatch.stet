// How far a class has got. It goes by the clock and not by counting ticks, so it stays right while
// a phone sleeps or a tab is hidden.
import ./timing { Timing }

// `read_at_ms` is what the clock said when it was last read.
pub type Stopwatch {
  pub readonly elapsed_ms: Size = 0,
  pub readonly is_running: Bool = false,
  read_at_ms: Int = 0,
}

pub fn Stopwatch.new() -> Stopwatch {
  claim result.elapsed_ms == 0 and not result.is_running

  Stopwatch {}
}

// A running watch goes on by as much as the clock has since it was last read, and a paused one
// stands still.
spec fn Stopwatch.gain_ms(self, now_ms: Int) -> Int {
  // Whatever the device's clock says, what's been danced stays danced.
  claim result >= 0

  if @is_running and now_ms > @read_at_ms { now_ms - @read_at_ms } else { 0 }
}

pub fn Stopwatch.catch_up(edit self, now_ms: Int) {
  claim @elapsed_ms == old @elapsed_ms + old @gain_ms(now_ms)
  claim @is_running == old @is_running and @read_at_ms == now_ms

  if @is_running { @elapsed_ms += max(now_ms - @read_at_ms, 0) }
  @read_at_ms = now_ms
}

pub fn Stopwatch.toggle(edit self, now_ms: Int) {
  claim @elapsed_ms == old @elapsed_ms + old @gain_ms(now_ms)
  claim @is_running != old @is_running and @read_at_ms == now_ms

  @catch_up(now_ms)
  @is_running = not @is_running
}

pub fn Stopwatch.set(edit self, elapsed_ms: Size, now_ms: Int) {
  claim @elapsed_ms == elapsed_ms
  claim @is_running == old @is_running and @read_at_ms == now_ms

  @elapsed_ms = elapsed_ms
  @read_at_ms = now_ms
}

// A finished class stays on its last round, with no time left.
pub data Progress { round: Size, seconds_left: Size }

pub fn Progress.is_finished(self) -> Bool { @seconds_left == 0 }

pub fn progress(timing: Timing, elapsed_ms: Size) -> Progress {
  claim never panics
  claim result.round < timing.rounds() and result.seconds_left <= timing.round_seconds()
  claim result.is_finished() == (elapsed_ms >= timing.rounds() * timing.round_seconds() * 1000)

  // The countdown is the time until this round ends, rounded up to a second.
  spec ms_left = (result.round + 1) * timing.round_seconds() * 1000 - elapsed_ms
  claim result.seconds_left == max(ms_left, 0).ceil_div(1000)
  claim if result.is_finished() { result.round == timing.rounds() - 1 }

  (seconds, length) = (elapsed_ms / 1000, timing.round_seconds())
  if seconds / length >= timing.rounds() {
    return Progress { round: timing.rounds() - 1, seconds_left: 0 }
  }

  Progress { round: seconds / length, seconds_left: length - seconds % length }
}

// A bell that's this late was missed, as in a phone's sleep, and would break into a dance.
const missed_after_ms = 5000

spec fn has_just_ended(timing: Timing, round: Int, before_ms: Size, now_ms: Size) -> Bool {
  end_ms = round * timing.round_seconds() * 1000
  before_ms < end_ms <= now_ms < end_ms + 5000
}

// Whether to ring, now that the watch has gone from one reading to the next.
pub fn is_bell_due(timing: Timing, before_ms: Size, now_ms: Size) -> Bool {
  claim never panics
  claim result
    == any round in 1..=timing.rounds() { has_just_ended(timing, round, before_ms, now_ms) }

  round_ms = timing.round_seconds() * 1000
  ended = min(now_ms / round_ms, timing.rounds())
  is_due = before_ms < ended * round_ms and now_ms - ended * round_ms < missed_after_ms
  prove is_due == has_just_ended(timing, ended, before_ms, now_ms)
  is_due
}

// However an extra reading falls, as at a pause, it neither loses a round's bell nor repeats it.
pub proof fn rings_once(timing: Timing, round: Int, first_ms: Size, extra_ms: Size, last_ms: Size) {
  require first_ms <= extra_ms <= last_ms

  spec is_early = has_just_ended(timing, round, first_ms, extra_ms)
  spec is_late = has_just_ended(timing, round, extra_ms, last_ms)
  claim if has_just_ended(timing, round, first_ms, last_ms) { is_early or is_late }
  claim not (is_early and is_late)
}

pub type Phase = ready | running | paused | finished

// A watch that's paused and put back to round 1 looks unstarted, but a class with entries isn't.
pub fn Stopwatch.phase(self, timing: Timing, has_had_entries: Bool) -> Phase {
  // The timer closes without asking when it's ready or finished, so neither may hide a class.
  claim (result == :ready) == (@elapsed_ms == 0 and not @is_running and not has_had_entries)
  claim (result == :finished) == (@elapsed_ms >= timing.rounds() * timing.round_seconds() * 1000)
  claim if result is :running | :paused { (result == :running) == @is_running }

  if progress(timing, @elapsed_ms).is_finished() { return :finished }
  if @is_running { return :running }
  if @elapsed_ms == 0 and not has_had_entries { :ready } else { :paused }
}
