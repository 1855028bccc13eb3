// The sounds of a throw, made from plain tones and noise.
import browser
import random
import storage
import ./rules/physics { Touch }

live setting = storage.slot("sound", true)
pub live is_on = @setting.value

// A browser allows sound only after a click or a key press, so this is made at the first throw.
var audio: AudioContext? = none

pub fn toggle() { @setting.set(not @is_on) }

fn speakers() -> AudioContext? {
  if not @is_on { return none }
  if @audio is none and window.supports("AudioContext") { @audio = AudioContext() }
  @audio
}

pub fn play_release() {
  context = speakers() else return
  hiss(context, pitch: 1400.0, seconds: 0.35)
}

pub fn play_touch(touch: Touch) {
  context = speakers() else return
  match touch {
    :air => {}
    :leaves => hiss(context, pitch: 4200.0, seconds: 0.5)
    :trunk => tone(context, pitch: 210.0, seconds: 0.14, loudness: 0.4)
    :ground => hiss(context, pitch: 380.0, seconds: 0.25)
    :water => hiss(context, pitch: 900.0, seconds: 0.9)
    :chains => jingle(context)
    :basket => {
      jingle(context)
      for i, pitch in [523.25, 659.25, 783.99] {
        tone(context, pitch: pitch, seconds: 0.8, loudness: 0.1, delay: 0.3 + 0.11 * F64(i))
      }
    }
  }
}

fn jingle(context: AudioContext) {
  for link in 0..14 {
    pitch = 2200.0 + F64(Random.below(3200))
    tone(context, pitch: pitch, seconds: 0.25, loudness: 0.03, delay: 0.025 * F64(link))
  }
}

fn tone(context: AudioContext, pitch: F64, seconds: F64, loudness: F64, delay: F64 = 0.0) {
  start = context.current_time + delay
  source = OscillatorNode(context, frequency: pitch, type: :triangle)
  source.connect(fader(context, start, seconds, loudness))
  source.start(start)
  source.stop(start + seconds)
}

fn hiss(context: AudioContext, pitch: F64, seconds: F64) {
  sample_rate = 22_050
  var rng = random.new(0)
  noise = context.create_buffer(1, sample_rate, sample_rate)
  noise.copy_to_channel(List.filled_by(sample_rate, _ => F32(rng.float() * 2.0 - 1.0)), 0)

  source = AudioBufferSourceNode(context, buffer: noise)
  filter = BiquadFilterNode(context, frequency: pitch, type: :bandpass)
  source.connect(filter)
  filter.connect(fader(context, context.current_time, seconds, 0.5))
  source.start()
}

fn fader(context: AudioContext, start: F64, seconds: F64, loudness: F64) -> GainNode {
  volume = GainNode(context, gain: 0.0)
  volume.gain.set_value_at_time(loudness, start)
  volume.gain.exponential_ramp_to_value_at_time(0.001, start + seconds)
  volume.connect(context.destination)
  volume
}
