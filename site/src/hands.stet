// The sound of palmas: a short burst of noise that's bright for an accent, and dull for a soft
// clap.
import browser
import random
import ../../share/cycle { Clap }

const clap_seconds = 0.12

// A page's timers are too uneven for rhythm, so each clap is booked a little ahead, on the audio
// clock.
const lead_seconds = 0.06

data Speaker { context: AudioContext, noise: AudioBuffer }

var speaker: Speaker? = none
var last_beat_at = 0.0

// A browser allows sound only after a press, so call this from one.
pub fn wake() {
  if @speaker is none and window.supports("AudioContext") {
    context = AudioContext()
    @speaker = Speaker { context, noise: fading_noise(context.sample_rate) }
  }

  resume()
}

// A phone suspends the sound for a call, or when its screen is locked.
action resume() {
  overlap if running

  if @speaker is some(ready) {
    await ready.context.resume() catch _ {}
  }
}

fn fading_noise(sample_rate: F64) -> AudioBuffer {
  size = (clap_seconds * sample_rate).to_int_clamped(1, 100_000)
  var noise = random.new(1)
  samples =
    List.filled_by(size, i => F32((noise.float() * 2.0 - 1.0) * (-7.0 * F64(i) / F64(size)).exp()))
  buffer = AudioBuffer(length: size, sample_rate: sample_rate)
  buffer.copy_to_channel(Float32Array(samples), 0)
  buffer
}

// Sounds one beat of each pattern, `interval` after the last.
pub fn clap(claps: [Clap], interval: Duration) {
  ready = @speaker else return
  on_time = @last_beat_at + interval.float_seconds()
  soon = ready.context.current_time + lead_seconds
  @last_beat_at = if (on_time - soon).abs() < lead_seconds { on_time } else { soon }
  sound_each(ready, claps, @last_beat_at)
}

// Sounds the last beat's ands, halfway to a beat that's `interval` after it.
pub fn clap_ands(claps: [Clap], interval: Duration) {
  ready = @speaker else return
  sound_each(ready, claps, @last_beat_at + interval.float_seconds() / 2.0)
}

// Two patterns are told apart by side and by pitch.
fn sound_each(ready: Speaker, claps: [Clap], at: F64) {
  for voice, clap in claps {
    pan = if claps.size == 1 { 0.0 } else if voice == 0 { -0.7 } else { 0.7 }
    if clap != :silent { sound(ready, clap, at, pan, pitch: 1.0 + 0.4 * F64(voice)) }
  }
}

fn sound(ready: Speaker, clap: Clap, at: F64, pan: F64, pitch: F64 = 1.0) {
  context = ready.context
  (frequency, gain) = if clap == :accented { (1700.0, 1.6) } else { (700.0, 0.7) }
  source = AudioBufferSourceNode(context, buffer: ready.noise)
  tone = BiquadFilterNode(context, type: :bandpass, frequency: frequency * pitch, q: 1.5)
  volume = GainNode(context, gain: gain)
  side = StereoPannerNode(context, pan: pan)
  source.connect(tone)
  tone.connect(volume)
  volume.connect(side)
  side.connect(context.destination)
  source.start(at)
}
