// Any reading of the clock may find that a round has ended, so the bell and the clock go together.
import /site/src/rules/stopwatch { Stopwatch, is_bell_due, progress }
import /site/src/rules/timing { Timing }
import ./device { Device }

// Gives the watch as it is now and the clock's reading, and rings if a round has just ended. The
// caller has to go by that reading, since a round could end before a second one.
pub fn read_clock_and_ring(before: Stopwatch, timing: Timing, has_bell: Bool) -> (Stopwatch, Int) {
  now_ms = Clock.now().ms()
  var watch = before
  watch.catch_up(now_ms)
  if has_bell and is_bell_due(timing, before.elapsed_ms, watch.elapsed_ms) {
    Device.ring_bell(progress(timing, watch.elapsed_ms).is_finished())
  }

  (watch, now_ms)
}
