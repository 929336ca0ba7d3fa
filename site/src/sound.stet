// Soft chimes, which tell the player how a pass went without taking their eye off the pearl.
import browser
import storage
import ./rules/dive { Dive }

// If it can't be saved, the switch still works until a reload. A notice would hide the lure.
live setting = storage.slot("sound", true, shows_notice: false)

var audio: AudioContext? = none

// A browser only allows sound after a click or a key press, so call this from one.
pub fn wake() {
  if @audio is none and window.supports("AudioContext") { @audio = AudioContext() }
}

// The pitches to play, in hertz, when a dive comes to this state.
pub fn tune_for(dive: Dive) -> List<F64> {
  match (dive.phase, dive.last_outcome) {
    (:drifting([_]), _) => [440.0]
    (:asking(_, _), _) => [587.0]
    (:approaching(_), some(:kept)) => [659.0, 784.0, 1047.0]
    (:approaching(_), some(outcome)) => if outcome.is_setback { [262.0, 196.0] } else { [784.0] }
    else => []
  }
}

pub fn play(tune: [F64]) {
  context = @audio else return
  if not @setting.value { return }
  for i, frequency in tune {
    start = context.current_time + 0.09 * F64(i)
    tone = OscillatorNode(context, frequency: frequency, type: :sine)
    volume = GainNode(context)
    volume.gain.set_value_at_time(0.12, start)
    volume.gain.exponential_ramp_to_value_at_time(0.001, start + 0.5)
    tone.connect(volume)
    volume.connect(context.destination)
    tone.start(start)
    tone.stop(start + 0.5)
  }
}

pub view Switch() {
  <label>
    <input
      type="checkbox"
      role="switch"
      checked={@setting.value}
      on.change={@setting.set(checked)}
    />
    "Sound"
  </label>
}
