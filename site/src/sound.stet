// Makes the game's sounds from plain tones. The falling dominoes play a tune as they go.
import browser
import storage
import ./cue { Cue }

// These are semitones, on a scale that suits a desert.
const tune = [0, 4, 5, 7, 8, 7, 5, 4, 7, 8, 12, 10, 8, 7, 4, 1]

live muted = storage.slot("muted", false)
pub live is_muted = @muted.value

var audio: AudioContext? = none

pub fn toggle() { @muted.set(not @is_muted) }

// A browser allows sound only once it has been asked for in answer to a key or a touch.
pub action wake() {
  overlap if running

  if @audio is none and window.supports("AudioContext") { @audio = AudioContext() }
  if @audio is some(context) and context.state == :suspended {
    await context.resume() catch _ {}
  }
}

pub fn play(cue: Cue) {
  match cue {
    :clack(count) => {
      ring(Tone { pitch: 150.0, bend: 0.3, volume: 0.35, seconds: 0.2 })
      ring(Tone { pitch: note(tune[(count - 1) % tune.size]), volume: 0.16, seconds: 0.55 })
    }
    :water => ring(Tone { pitch: note(19), bend: 2.0, volume: 0.18, seconds: 0.22 })
    :collapse => for beat, semitones in [6, 1, -5] {
      ring(Tone {
        pitch: note(semitones),
        bend: 0.6,
        volume: 0.25,
        seconds: 0.4,
        delay: 0.13 * F64(beat),
      })
    }
    :leap => ring(Tone { pitch: note(0), bend: 3.0, volume: 0.1, seconds: 0.5 })
    :downfall => ring(Tone { pitch: note(7), bend: 0.2, volume: 0.22, seconds: 1.1 })
    :fanfare => for beat, semitones in [0, 4, 7, 12, 16] {
      ring(Tone { pitch: note(semitones), volume: 0.15, seconds: 1.0, delay: 0.11 * F64(beat) })
    }
  }
}

fn note(semitones: Int) -> F64 { 293.66 * (F64(semitones) / 12.0).exp2() }

// A tone slides to `bend` times its pitch as it dies away.
data Tone { pitch: F64, bend: F64 = 1.0, volume: F64, seconds: F64, delay: F64 = 0.0 }

fn ring(tone: Tone) {
  context = @audio else return
  if @is_muted or context.state != :running { return }
  start = context.current_time + tone.delay
  end = start + tone.seconds

  voice = OscillatorNode(context, type: :triangle)
  voice.frequency.set_value_at_time(tone.pitch, start)
  voice.frequency.exponential_ramp_to_value_at_time(tone.pitch * tone.bend, end)
  level = GainNode(context)
  level.gain.set_value_at_time(tone.volume, start)
  level.gain.exponential_ramp_to_value_at_time(0.001, end)
  voice.connect(level)
  level.connect(context.destination)
  voice.start(start)
  voice.stop(end)
}
