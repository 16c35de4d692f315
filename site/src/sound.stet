// Soft chimes, which rise in pitch with the city.
import browser
import storage
import ./rules/grid { Level }

live muted = storage.slot("upward-through-the-ice-muted", false)
pub live is_muted = @muted.value

// A browser allows sound only after a click or a key press, so this waits for the first cut.
var audio: AudioContext? = none

pub fn toggle() { @muted.set(not @is_muted) }

// These make a pentatonic scale, so any of them sound well together.
table pitch_of(level: Level) -> F64 {
  8    => 196.0
  7    => 220.0
  6    => 261.63
  5    => 293.66
  4    => 329.63
  3    => 392.0
  2    => 440.0
  else => 523.25
}

pub fn built(level: Level) {
  wake()
  chime(pitch_of(level), seconds: 0.7)
}

pub fn refused() {
  wake()
  chime(110.0, seconds: 0.25)
  chime(103.8, seconds: 0.3, delay: 0.1)
}

pub fn good_news(level: Level) {
  for step, ratio in [1.0, 1.5, 2.0] {
    chime(pitch_of(level) * ratio, seconds: 1.4, delay: 0.13 * F64(step))
  }
}

// One note for each level, from the sea to the sky.
pub fn stars() {
  for level in grid.top_level..=grid.sea_level {
    chime(2.0 * pitch_of(level), seconds: 3.5, delay: 0.3 * F64(grid.sea_level - level))
  }
}

fn wake() {
  if @audio is none and not @is_muted and window.supports("AudioContext") {
    @audio = AudioContext()
  }
}

fn chime(frequency: F64, seconds: F64, delay: F64 = 0.0) {
  if @is_muted { return }
  context = @audio else return
  start = context.current_time + delay
  tone = OscillatorNode(context, frequency: frequency, type: :sine)
  volume = GainNode(context)
  volume.gain.set_value_at_time(0.0, start)
  volume.gain.linear_ramp_to_value_at_time(0.12, start + 0.015)
  volume.gain.exponential_ramp_to_value_at_time(0.001, start + seconds)
  tone.connect(volume)
  volume.connect(context.destination)
  tone.start(start)
  tone.stop(start + seconds)
}
