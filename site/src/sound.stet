// The drums, the whistle and the squawk, all made in the browser. It's silent until it's turned on.
import browser
import ./rules/music { Instrument }
import ./rules/rhythm { Rhythm }
import ./rules/school { School }

// Notes are queued this many beats early, so that their timing doesn't depend on the frames.
const lookahead = 0.15

// A tone that slides from one pitch to another as it dies away, and wobbles by `warble` hertz. A
// wide, fast wobble sounds like a rattle.
data Voice {
  from: F64,
  to: F64,
  seconds: F64,
  volume: F64,
  warble: F64 = 0.0,
  warble_rate: F64 = 0.0,
}

table voice_of(instrument: Instrument) -> Voice {
  :low_surdo  => Voice { from: 110, to: 48, seconds: 0.6, volume: 0.42 }
  :high_surdo => Voice { from: 165, to: 82, seconds: 0.4, volume: 0.32 }
  :shaker     => Voice { from: 7000, to: 6000, seconds: 0.07, volume: 0.03, warble: 9000, warble_rate: 1370 }
  :tamborim   => Voice { from: 880, to: 520, seconds: 0.08, volume: 0.13, warble: 700, warble_rate: 310 }
  :low_bell   => Voice { from: 660, to: 660, seconds: 0.3, volume: 0.06, warble: 400, warble_rate: 930 }
  :high_bell  => Voice { from: 880, to: 880, seconds: 0.3, volume: 0.06, warble: 500, warble_rate: 1240 }
}

const whistle_voice = Voice {
  from: 2500,
  to: 2400,
  seconds: 1.6,
  volume: 0.12,
  warble: 160,
  warble_rate: 34,
}

const squawk_voice = Voice {
  from: 1300,
  to: 420,
  seconds: 0.7,
  volume: 0.16,
  warble: 500,
  warble_rate: 75,
}

pub var is_on = false

// A browser allows sound only after a click or a key press, so this is made when it's turned on.
var audio: AudioContext? = none

pub fn toggle() {
  if @audio is none and window.supports("AudioContext") { @audio = AudioContext() }
  @is_on = not @is_on
}

// Plays what the drum sections have got to since the last frame.
pub fn drum(before: Rhythm, now: Rhythm) {
  for school in School.all {
    count = now.count(school)
    for note in music.notes_between(school, before.count(school) + lookahead, count + lookahead) {
      delay = max(note.count - count, 0.0) * 60.0 / F64(now.beats_a_minute(school))
      accent = if note.is_accented { 1.0 } else { 0.55 }
      play(voice_of(note.instrument), delay: delay, accent: accent, pan: school.facing * -0.6)
    }
  }
}

pub fn whistle() { play(whistle_voice) }

pub fn squawk() { play(squawk_voice) }

fn play(voice: Voice, delay: F64 = 0.0, accent: F64 = 1.0, pan: F64 = 0.0) {
  if not @is_on { return }
  context = @audio else return
  start = context.current_time + delay
  end = start + voice.seconds

  tone = OscillatorNode(context, type: :triangle)
  tone.frequency.set_value_at_time(voice.from, start)
  tone.frequency.exponential_ramp_to_value_at_time(voice.to, end)

  wobble = OscillatorNode(context, frequency: voice.warble_rate)
  wobble_depth = GainNode(context, gain: voice.warble)
  wobble.connect(wobble_depth)
  wobble_depth.connect(tone.frequency)

  volume = GainNode(context)
  volume.gain.set_value_at_time(voice.volume * accent, start)
  volume.gain.exponential_ramp_to_value_at_time(0.001, end)
  panner = StereoPannerNode(context, pan: pan)
  tone.connect(volume)
  volume.connect(panner)
  panner.connect(context.destination)

  for oscillator in [tone, wobble] {
    oscillator.start(start)
    oscillator.stop(end)
  }
}
