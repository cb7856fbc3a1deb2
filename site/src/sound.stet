// A few small noises, which are made from scratch.
import browser
import storage

live setting = storage.slot("turnip-sound", true, shows_notice: false)
pub live is_on = @setting.value
pub live is_unsaved = @setting.has_failed

// A browser allows sound only after a click or a key press, so this is made for the first note.
var audio: AudioContext? = none

pub fn toggle() { @setting.set(not @is_on) }

// Each move calls this, or the message about a failed save could stay until the sound was toggled.
pub fn save_again() {
  if @is_unsaved { @setting.set(@is_on) }
}

pub type Sound = day | pour | snip | thud | crack | heave | fanfare

pub fn play(sound: Sound) {
  if @is_on { Speaker.play(sound) }
}

// This is a port so that a test can listen.
pub port Speaker {
  play(sound: Sound)
}

pub data WebAudio {}

pub WebAudio is Speaker {
  fn play(self, sound: Sound) { synthesize(sound) }
}

fn synthesize(sound: Sound) {
  if @audio is none and window.supports("AudioContext") { @audio = AudioContext() }
  context = @audio else return
  for note in notes_of(sound) { sing(context, note) }
}

// A pitch slides from one frequency to another. The times are in seconds.
data Note { from: F64, to: F64, length: F64, delay: F64 = 0.0, is_harsh: Bool = false }

fn notes_of(sound: Sound) -> List<Note> {
  match sound {
    :day => [Note { from: 330.0, to: 392.0, length: 0.14 }]
    :pour => [0.0, 0.09, 0.2, 0.28].map(delay => Note {
      from: 500.0 + 600.0 * delay,
      to: 1200.0,
      length: 0.08,
      delay,
    })
    :snip => [0.0, 0.07].map(delay => Note { from: 2400.0, to: 1500.0, length: 0.04, delay })
    :thud => [Note { from: 190.0, to: 70.0, length: 0.18 }]
    :crack => [0.0, 0.05, 0.09].map(delay => Note {
      from: 700.0,
      to: 50.0,
      length: 0.12,
      delay,
      is_harsh: true,
    })
    :heave => [Note { from: 90.0, to: 170.0, length: 0.9, delay: 0.5, is_harsh: true }]
    :fanfare => [(392.0, 0.0), (523.0, 0.14), (659.0, 0.28), (784.0, 0.42)].map(
      ((pitch, delay)) => Note { from: pitch, to: pitch, length: 0.7, delay }
    )
  }
}

fn sing(context: AudioContext, note: Note) {
  start = context.current_time + note.delay
  end = start + note.length
  tone = OscillatorNode(context, type: if note.is_harsh { :sawtooth } else { :triangle })
  tone.frequency.set_value_at_time(note.from, start)
  tone.frequency.exponential_ramp_to_value_at_time(note.to, end)
  volume = GainNode(context)
  volume.gain.set_value_at_time(if note.is_harsh { 0.07 } else { 0.12 }, start)
  volume.gain.exponential_ramp_to_value_at_time(0.002, end)
  tone.connect(volume)
  volume.connect(context.destination)
  tone.start(start)
  tone.stop(end)
}
