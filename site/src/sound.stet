// Sneezes, wings and a few plucked notes, all made from noise and plain tones.
import browser
import shading { random }
import ./shapes { Force }
import ./world { News }

// A Japanese pentatonic scale, in hertz.
const scale: [F64; _] = [293.7, 329.6, 392.0, 440.0, 493.9, 587.3]

pub var is_on = false

// A browser allows sound only after a click, so this is made when sound is first turned on.
var audio: AudioContext? = none

pub fn toggle() {
  if @audio is none and window.supports("AudioContext") { @audio = AudioContext() }
  @is_on = not @is_on
}

pub fn play(news: News) {
  context = @audio else return
  if not @is_on { return }
  match news {
    :sneezed(who, _) => sneeze(context, who.force)
    :copied(shape) => pluck(context, [Int(shape) % scale.size])
    :caught(_) => pluck(context, [2, 3, 5])
    :only_a_copy(_) => pluck(context, [1, 0])
    :opened | :signed => pluck(context, [0, 1, 2, 3, 4, 5])
    :found_gap(_) => {}
  }
}

// A hiss and a falling voice, and then the whirr of wings.
fn sneeze(context: AudioContext, force: Force) {
  (now, size) = (context.current_time, F64(Int(force)))
  (pitch, seconds) = (900.0 / 1.8.pow(size), 0.18 + size * 0.16)
  hiss(context, now, seconds, 5200.0 - size * 1000.0, 0.25 + size * 0.07)

  voice = OscillatorNode(context, frequency: pitch, type: :triangle)
  voice.frequency.set_value_at_time(pitch * 1.3, now + 0.07)
  voice.frequency.exponential_ramp_to_value_at_time(pitch * 0.6, now + 0.07 + seconds)
  voice.connect(envelope(context, now + 0.07, seconds, 0.14 + size * 0.07))
  voice.start(now + 0.07)
  voice.stop(now + 0.07 + seconds)

  for beat in 0..12 {
    hiss(context, now + 0.3 + F64(beat) * 0.075, 0.07, 1300.0, 0.13 - F64(beat) * 0.01)
  }
}

fn hiss(context: AudioContext, start: F64, seconds: F64, frequency: F64, volume: F64) {
  samples = List.filled_by((seconds * 22050.0).to_int_clamped(1, 22050), k => random(k) * 2 - 1)
  buffer = context.create_buffer(1, samples.size, 22050)
  buffer.copy_to_channel(samples, 0)
  source = AudioBufferSourceNode(context, buffer: buffer)
  filter = BiquadFilterNode(context, frequency: frequency, type: :bandpass)
  source.connect(filter)
  filter.connect(envelope(context, start, seconds, volume))
  source.start(start)
}

fn pluck(context: AudioContext, notes: [Int]) {
  for k, note in notes {
    start = context.current_time + F64(k) * 0.11
    string = OscillatorNode(context, frequency: scale[note], type: :triangle)
    string.connect(envelope(context, start, 1.3, 0.12))
    string.start(start)
    string.stop(start + 1.3)
  }
}

// A way to the speakers that opens quickly, and then dies away.
fn envelope(context: AudioContext, start: F64, seconds: F64, volume: F64) -> GainNode {
  node = GainNode(context)
  node.gain.set_value_at_time(0.001, start)
  node.gain.exponential_ramp_to_value_at_time(volume, start + 0.015)
  node.gain.exponential_ramp_to_value_at_time(0.001, start + seconds)
  node.connect(context.destination)
  node
}
