// The page's sounds, which are off until they're asked for.
import browser
import ./cues { Cue, cue }
import ./game
import ./layers { layer_count }
import ./secrets { is_secret }

// A pentatonic scale in semitones, which the chimes climb as the layers set.
const scale = [0, 2, 4, 7, 9, 12, 14, 16, 19, 24]

// A test provides its own, to hear what's played.
pub port Speaker {
  play(sound: Cue, nest: Size)
}

pub data Tones {}

pub Tones is Speaker {
  fn play(self, sound: Cue, nest: Size) { play_tone(sound, nest) }
}

pub var is_on = false

// A browser allows sound only after a click, so this is made when the sound is first turned on.
var audio: AudioContext? = none

pub fn toggle() {
  if @audio is none and window.supports("AudioContext") { @audio = AudioContext() }
  @is_on = not @is_on
}

task listen {
  run while @is_on
  restart on game.mode

  loop {
    before = copy game.kitchen.pieces
    _ = await Window.next_frame()
    for nest, piece in game.kitchen.pieces {
      was = before.get(nest) else continue
      if cue(was, piece, is_secret: is_secret(nest)) is some(sound) { Speaker.play(sound, nest) }
    }
  }
}

fn play_tone(sound: Cue, nest: Size) {
  match sound {
    :splash => tone(from: 260.0, to: 780.0, volume: 0.2, seconds: 0.16)
    :knock => tone(from: 320.0, to: 140.0, volume: 0.25, seconds: 0.09)
    :rock => tone(from: 520.0 + 70.0 * F64(nest), to: 300.0, volume: 0.06, seconds: 0.035)
    :chime(runny_left) => {
      pitch = 392.0 * (F64(scale[layer_count - 1 - runny_left]) / 12.0).exp2()
      tone(from: pitch, to: pitch, volume: 0.1, seconds: 0.8)
    }
  }
}

// A note that slides from one frequency to another as it dies away.
fn tone(from: F64, to: F64, volume: F64, seconds: F64) {
  context = @audio else return
  now = context.current_time
  wave = OscillatorNode(context, type: :sine)
  wave.frequency.set_value_at_time(from, now)
  wave.frequency.exponential_ramp_to_value_at_time(to, now + seconds)

  fade = GainNode(context)
  fade.gain.set_value_at_time(volume, now)
  fade.gain.exponential_ramp_to_value_at_time(0.001, now + seconds)
  wave.connect(fade)
  fade.connect(context.destination)
  wave.start(now)
  wave.stop(now + seconds)
}
