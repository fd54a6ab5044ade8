// What the class timer asks of the device: a bell, and a screen that stays on.
import browser

pub port Device {
  // Asks for the page's sound, or for it back if the browser has suspended it.
  prepare_bell()

  // It rings now or never.
  ring_bell(is_final: Bool)
  keep_awake(is_wanted: Bool)

  // Waits half a second by the sound's own clock, which a browser doesn't slow in a hidden tab.
  next_beat() within forever -> beat | no_sound
}

pub data BrowserDevice {}

pub BrowserDevice is Device {
  fn prepare_bell(self) { open_audio() }
  fn ring_bell(self, is_final: Bool) { play_notes(is_final) }
  fn keep_awake(self, is_wanted: Bool) { set_wake_lock(is_wanted) }
  fn next_beat(self) -> Device.next_beat { await play_silence() }
}

// A browser allows sound only after a click or a key press, so this is made when one comes.
var audio: AudioContext? = none

// A browser may refuse, or never answer, and then it's asked again at the next press.
action open_audio() {
  restart if running

  if @audio is none and window.supports("AudioContext") { @audio = AudioContext() }
  context = @audio else return
  await context.resume() catch _ {}
}

// Two rising notes call a change, and four end the class. A suspended sound keeps its notes until
// it's resumed, so it's given none, and any that it was in the middle of are stopped.
action play_notes(is_final: Bool) {
  restart if running

  context = @audio else return
  if context.state != :running { return }
  notes: List<F64> = if is_final { [523.25, 659.25, 783.99, 1046.5] } else { [783.99, 1046.5] }
  var tones = List<OscillatorNode>()
  for beat, frequency in notes {
    tones.push(strike(context, frequency, context.current_time + 0.2 * F64(beat)))
  }

  while context.state == :running { _ = await context.next_statechange() }
  for tone in tones { tone.stop() }
}

fn strike(context: AudioContext, frequency: F64, start: F64) -> OscillatorNode {
  tone = OscillatorNode(context, frequency: frequency, type: :triangle)
  volume = GainNode(context)
  volume.gain.set_value_at_time(0.4, start)
  volume.gain.exponential_ramp_to_value_at_time(0.001, start + 1.4)
  tone.connect(volume)
  volume.connect(context.destination)
  tone.start(start)
  tone.stop(start + 1.4)
  tone
}

fn play_silence() -> Device.next_beat {
  context = @audio else return :no_sound
  silence = ConstantSourceNode(context, offset: 0)
  silence.connect(context.destination)
  silence.start()
  silence.stop(context.current_time + 0.5)
  _ = await silence.next_ended()
  :beat
}

var wake_lock: WakeLockSentinel? = none

// A device may refuse, as it does to save its battery. The timer keeps time all the same.
action set_wake_lock(is_wanted: Bool) {
  queue if running

  if @wake_lock is some(held) {
    @wake_lock = none
    await held.release() catch _ {}
  }

  if is_wanted and window.supports("WakeLock") {
    @wake_lock = await window.navigator.wake_lock.request(type: :screen) catch _ { return }
  }
}
