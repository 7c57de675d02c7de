// The fairground organ. Each right scene is a step up the scale, and each wrong one is a sour
// chord.
import browser
import icons { Icon }
import storage
import ./show

live muted = storage.slot("muted", false)
var audio: AudioContext? = none

// Notes are in semitones above middle C.
const scale = [0, 4, 7, 9, 12, 14, 16, 19]
const fanfare = [12, 7, 12, 16, 19, 16, 24]
const letdown = [-5, -6, -7, -8]

pub view SoundButton() {
  live label = if @muted.value { "Turn sound on" } else { "Turn sound off" }

  <button
    class="ghost icon"
    aria-label={@label}
    data-tip={@label}
    on.click={@muted.set(not @muted.value)}
  >
    <Icon name={if @muted.value { icons.volume_x } else { icons.volume_2 }}/>
  </button>
}

// A browser allows sound only after a click or a key press, so call this from one.
pub fn wake() {
  if @audio is none and window.supports("AudioContext") { @audio = AudioContext() }
}

task play_along {
  restart on show.lines.size, show.is_over

  if show.is_over {
    if show.ride?.is_won == true { play(fanfare, 0.12) } else { play(letdown, 0.22) }
  } else if show.lines.last() is some(line) {
    note = scale[(show.lines.size - 1) % scale.size]
    if line.is_muddled { play([-6, -5], 0.0) } else { play([note, note + 7], 0.08) }
  }
}

fn play(notes: [Int], gap: F64) {
  if @muted.value { return }
  context = @audio else return
  for i, note in notes {
    start = context.current_time + F64(i) * gap
    tone = OscillatorNode(context, frequency: 261.63 * (F64(note) / 12.0).exp2(), type: :triangle)
    volume = GainNode(context)
    volume.gain.set_value_at_time(0.14, start)
    volume.gain.exponential_ramp_to_value_at_time(0.001, start + 0.7)
    tone.connect(volume)
    volume.connect(context.destination)
    tone.start(start)
    tone.stop(start + 0.7)
  }
}
