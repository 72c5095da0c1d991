// The game's few sounds, which are all made from plain tones.
import browser
import storage

live preference = storage.slot("muted", false)
pub live is_muted = @preference.value

// A browser allows sound only after a click or a key press, so this is made for the first toss.
var audio: AudioContext? = none

pub fn toggle() { @preference.set(not @is_muted) }

// A tone that slides from one frequency to another as it dies away.
data Tone { from: F64, to: F64, seconds: F64, volume: F64 = 0.12, delay: F64 = 0.0 }

fn play(tone: Tone) {
  if not @is_muted { start_tone(tone) }
}

fn start_tone(tone: Tone) {
  if @audio is none and window.supports("AudioContext") { @audio = AudioContext() }
  context = @audio else return
  start = context.current_time + tone.delay
  end = start + tone.seconds
  voice = OscillatorNode(context, type: :sine)
  voice.frequency.set_value_at_time(tone.from, start)
  voice.frequency.exponential_ramp_to_value_at_time(tone.to, end)
  volume = GainNode(context)
  volume.gain.set_value_at_time(0.0, start)
  volume.gain.linear_ramp_to_value_at_time(tone.volume, start + 0.01)
  volume.gain.exponential_ramp_to_value_at_time(0.001, end)
  voice.connect(volume)
  volume.connect(context.destination)
  voice.start(start)
  voice.stop(end)
}

pub fn toss() {
  play(Tone { from: 240.0, to: 520.0, seconds: 0.2, volume: 0.05 })
}

pub fn splash() {
  play(Tone { from: 300.0, to: 1100.0, seconds: 0.13 })
  play(Tone { from: 520.0, to: 1500.0, seconds: 0.1, volume: 0.05, delay: 0.09 })
}

pub fn thud() {
  play(Tone { from: 160.0, to: 70.0, seconds: 0.25, volume: 0.2 })
}

const pentatonic = [392.0, 440.0, 523.25, 587.33, 659.25, 783.99, 880.0, 1046.5]

// A run of rising notes. Better news gets a longer one.
pub fn chime(notes: Int) {
  for i, pitch in pentatonic[..notes.clamp(1, pentatonic.size)] {
    play(Tone { from: pitch, to: pitch, seconds: 1.1, volume: 0.07, delay: 0.09 * F64(i) })
  }
}
