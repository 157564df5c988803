// The game's noises, which are all synthesized.
import browser
import storage
import ./bout { Turn }

live muted = storage.slot("muted", false)
pub live is_on = not @muted.value

// A browser allows sound only after a click or a key press, so this is made for the first note.
var audio: AudioContext? = none

// Times are in seconds. The pitch slides to `bend` times itself.
data Note {
  pitch: F64,
  delay: F64 = 0.0,
  length: F64 = 0.4,
  bend: F64 = 1.0,
  is_harsh: Bool = false,
}

const honk: List<Note> = [
  Note { pitch: 300.0, length: 0.12, bend: 1.4, is_harsh: true },
  Note { pitch: 440.0, delay: 0.08, length: 0.35, bend: 0.8, is_harsh: true },
  Note { pitch: 452.0, delay: 0.08, length: 0.35, bend: 0.8, is_harsh: true },
]

const latch: List<Note> = [Note { pitch: 220.0, delay: 0.35, length: 0.1, bend: 0.4 }]

const doorbell: List<Note> = [
  Note { pitch: 784.0, delay: 0.15 },
  Note { pitch: 622.0, delay: 0.33 },
]

const fanfare: List<Note> = [
  Note { pitch: 523.0 },
  Note { pitch: 659.0, delay: 0.14 },
  Note { pitch: 784.0, delay: 0.28 },
  Note { pitch: 1047.0, delay: 0.42, length: 0.9 },
]

pub fn toggle() { @muted.set(@is_on) }

pub fn announce(turn: Turn) {
  if not @is_on { return }
  for note in tune(turn) { sound(note) }
}

fn tune(turn: Turn) -> List<Note> {
  game = turn.before.after(turn.move)

  // A honk that ended in a draw would sound like the goose's win.
  if game.is_draw() { return [] }
  match (game.winner(), turn.move) {
    (some(:baker), _) => fanfare
    (some(:goose), _) | (_, :honk(_)) => honk
    _ if turn.is_delivery() => doorbell
    (_, :step_and_shut(_)) => latch
    else => []
  }
}

fn sound(note: Note) {
  if @audio is none and window.supports("AudioContext") { @audio = AudioContext() }
  context = @audio else return
  start = context.current_time + note.delay
  end = start + note.length

  tone = OscillatorNode(context, type: if note.is_harsh { :sawtooth } else { :triangle })
  tone.frequency.set_value_at_time(note.pitch, start)
  tone.frequency.exponential_ramp_to_value_at_time(note.pitch * note.bend, end)

  volume = GainNode(context)
  volume.gain.set_value_at_time(0.0, start)
  volume.gain.linear_ramp_to_value_at_time(0.09, start + 0.015)
  volume.gain.linear_ramp_to_value_at_time(0.0, end)

  tone.connect(volume)
  volume.connect(context.destination)
  tone.start(start)
  tone.stop(end)
}
