// It does nothing, so a test can count what the timer asked of it. Nor does it give a beat, which
// in Chromium would come by the real clock, and have the timer look at the test's at any moment.
pub data QuietDevice {}

pub QuietDevice is Device {
  fn prepare_bell(self) {}
  fn ring_bell(self, _is_final: Bool) {}
  fn keep_awake(self, _is_wanted: Bool) {}
  fn next_beat(self) -> Device.next_beat { :no_sound }
}

// Whether each bell so far was the one that ends the class.
pub fn bells_rung() -> List<Bool> { Device.ring_bell.calls.map(call => call.args.is_final) }

pub fn is_kept_awake() -> Bool { Device.keep_awake.calls.last()?.args.is_wanted else false }
