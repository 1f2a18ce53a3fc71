// The till's noises.
import browser
import ./rules/money { Piece }
import ./settings

// A browser allows sound only after a click or a key press, so this is made for the first one.
var audio: AudioContext? = none

// Small coins ring higher, and a note only thuds.
table pitch_of(piece: Piece) -> F64 {
  :five_cents   => 3900.0
  :ten_cents    => 3400.0
  :twenty_cents => 2900.0
  :fifty_cents  => 2500.0
  :one_dollar   => 2000.0
  :two_dollars  => 2250.0
  else          => 190.0
}

pub fn lay_down(piece: Piece) {
  // Two tones that aren't in harmony sound like metal.
  ring(pitch_of(piece), 0.14)
  ring(pitch_of(piece) * 1.47, 0.09, delay: 0.02)
}

pub fn verdict(is_right: Bool) {
  (first, second) = if is_right { (1047.0, 1568.0) } else { (330.0, 262.0) }
  ring(first, 0.3)
  ring(second, 0.6, delay: 0.11)
}

fn ring(frequency: F64, seconds: F64, delay: F64 = 0.0) {
  if not settings.has_sound { return }
  if @audio is none and window.supports("AudioContext") { @audio = AudioContext() }
  context = @audio else return
  start = context.current_time + delay
  tone = OscillatorNode(context, frequency: frequency)
  volume = GainNode(context)
  volume.gain.set_value_at_time(0.08, start)
  volume.gain.exponential_ramp_to_value_at_time(0.001, start + seconds)
  tone.connect(volume)
  volume.connect(context.destination)
  tone.start(start)
  tone.stop(start + seconds)
}
