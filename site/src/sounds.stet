// The game's sounds. Each is short and ends by itself, so none can be left playing.
import browser
import random
import storage

live muting = storage.slot("muted", false, on.outside_change: follow_muting())
pub live is_muted = @muting.value

data Speaker { context: AudioContext, noise: AudioBuffer }

var speaker: Speaker? = none

// Every sound reaches the speaker through this. Muting unplugs it and unmuting makes a new one, so
// a sound that was cut off doesn't come back.
var outlet: GainNode? = none

tested claim (@outlet is none) == (@is_muted or @speaker is none)

pub fn toggle_mute() {
  @muting.set(not @is_muted)
  follow_muting()
  wake()
}

// A browser allows sound only after a click or a key press, so call this from one.
pub fn wake() {
  if @is_muted or @speaker is not none or not window.supports("AudioContext") { return }
  var rng = random.new(1)
  samples = List.filled_by(48_000, _ => F32(rng.float() * 2.0 - 1.0))
  noise = AudioBuffer(length: samples.size, sample_rate: 48_000)
  noise.copy_to_channel(Float32Array(samples), 0)
  @speaker = Speaker { context: AudioContext(), noise }
  follow_muting()
}

fn follow_muting() {
  context = @speaker?.context else return
  if @is_muted {
    if @outlet.take() is some(outlet) { outlet.disconnect() }
  } else if @outlet is none {
    node = GainNode(context)
    node.connect(context.destination)
    @outlet = node
  }
}

// A wider ball makes a deeper, louder crunch.
pub fn crunch(width: Int) {
  hiss(2200.0 / (1.0 + F64(width) / 22.0), 0.04 + F64(width) / 700.0, 0.16)
}

pub fn gust() { hiss(520.0, 0.12, 1.8) }
pub fn found_keepsake() { ring([1047.0, 1568.0]) }

pub fn stopped(is_within_reach: Bool) {
  if is_within_reach { ring([523.0, 784.0]) } else { ring([220.0]) }
}

pub fn built() { ring([262.0, 330.0, 392.0, 523.0, 659.0, 784.0], gap: 0.3) }
pub fn melted() { ring([392.0, 311.0, 262.0], gap: 0.35) }

fn hiss(frequency: F64, volume: F64, seconds: F64) {
  Speaker { context, noise } = @speaker else return
  source = AudioBufferSourceNode(context, buffer: noise, loop_value: true)
  filter = BiquadFilterNode(context, frequency: frequency, type: :bandpass)
  now = context.current_time
  source.connect(filter)
  filter.connect(envelope(context, now, volume, seconds * 0.25, seconds))
  source.start(now, now.floor_mod(1.0))
  source.stop(now + seconds)
}

fn ring(frequencies: [F64], gap: F64 = 0.1) {
  context = @speaker?.context else return
  for n, frequency in frequencies {
    start = context.current_time + gap * F64(n)
    tone = OscillatorNode(context, frequency: frequency, type: :triangle)
    tone.connect(envelope(context, start, 0.11, 0.01, 0.9))
    tone.start(start)
    tone.stop(start + 0.9)
  }
}

// Swells for `rise` seconds, and has died away after `seconds`.
fn envelope(context: AudioContext, start: F64, volume: F64, rise: F64, seconds: F64) -> GainNode {
  node = GainNode(context, gain: 0)
  node.gain.set_value_at_time(0, start)
  node.gain.linear_ramp_to_value_at_time(volume, start + rise)
  node.gain.exponential_ramp_to_value_at_time(0.001, start + seconds)
  if @outlet is some(outlet) { node.connect(outlet) }
  node
}
