// Each bounce rings a note, and smaller edges ring higher.
import browser
import icons { Icon }
import storage
import ./rules/flight { Bounce }
import ./rules/point { side }

// Two octaves of a pentatonic scale, in hertz, so that any run of bounces makes a tune.
const scale = [392.0, 440.0, 523.3, 587.3, 659.3, 784.0, 880.0, 1046.5, 1174.7, 1318.5, 1568.0]
const thud = 147.0

live is_on = storage.slot("sound", true)
var audio: AudioContext? = none

// A browser only lets sound begin during a click or a key press, so each shot calls this at once.
pub fn prepare() {
  if @is_on.value and @audio is none and window.supports("AudioContext") { @audio = AudioContext() }
}

// Each halving of the edge's length goes up two and a half notes.
fn pitch(bounce: Bounce) -> F64 {
  if bounce.refusal is not none { return thud }
  halvings = (F64(side) / F64(bounce.bud.edge.squared_length()).sqrt()).log2()
  scale[(2.5 * halvings).round().to_int_clamped(0, scale.size - 1)]
}

pub fn ring(bounce: Bounce) {
  if not @is_on.value { return }
  context = @audio else return
  now = context.current_time
  end = now + (if bounce.refusal is none { 1.2 } else { 0.15 })
  tone = OscillatorNode(context, frequency: pitch(bounce), type: :sine)
  volume = GainNode(context)
  volume.gain.set_value_at_time(0.0, now)
  volume.gain.linear_ramp_to_value_at_time(0.12, now + 0.005)
  volume.gain.exponential_ramp_to_value_at_time(0.001, end)
  tone.connect(volume)
  volume.connect(context.destination)
  tone.start(now)
  tone.stop(end)
}

fn toggle() { @is_on.set(not @is_on.value) }

pub view SoundButton() {
  <button
    class="icon ghost"
    aria-label={if @is_on.value { "Mute" } else { "Unmute" }}
    on.click={toggle()}
  >
    <Icon name={if @is_on.value { icons.volume_2 } else { icons.volume_x }}/>
  </button>
}
