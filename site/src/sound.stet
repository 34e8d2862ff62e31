// The engines and the signals. They follow the game's state, so the game needn't know of them.
import browser
import storage
import ./game
import ./input { is_held }

data Speaker { context: AudioContext, engine: OscillatorNode, engine_volume: GainNode }

var speaker: Speaker? = none

// The page is silent until the player asks otherwise.
live setting = storage.slot("sound", false)
pub live is_on = @setting.value

pub fn toggle() {
  @setting.set(not @is_on)
  wake()
}

// A browser allows sound only from a click or a key press, so each of those calls this.
pub fn wake() {
  if not @is_on or not window.supports("AudioContext") { return }
  if @speaker is some(output) {
    if output.context.state != :running { resume(output.context) }
    return
  }

  context = AudioContext()
  engine = OscillatorNode(context, frequency: 50, type: :sawtooth)
  muffler = BiquadFilterNode(context, frequency: 480, type: :lowpass)
  engine_volume = GainNode(context, gain: 0)
  engine.connect(muffler)
  muffler.connect(engine_volume)
  engine_volume.connect(context.destination)
  engine.start()
  @speaker = Speaker { context, engine, engine_volume }
}

// Some keys, such as Alt, don't count, and leave the sound suspended. If the browser refuses again,
// the next press has another try.
action resume(context: AudioContext) {
  restart if running

  await context.resume() catch _ { return }
}

live is_audible = game.phase == :playing and not game.is_at_title and not game.is_paused and @is_on

// The engine's note in hertz, which is none while it's silent.
live engine_note = if @is_audible and game.run.outcome() is none {
  some(running_note())
} else {
  none
}

fn running_note() -> F64 {
  ride = game.run.ride else return if is_held(:right) { 62.0 } else { 44.0 }
  (if is_held(:up) { 85.0 } else { 55.0 }) + 5.0 * ride.bike.velocity.x.abs().round()
}

task drone {
  restart on @engine_note

  output = @speaker else return
  now = output.context.current_time
  output.engine_volume.gain.set_target_at_time(
    if @engine_note is none { 0.0 } else { 0.05 },
    now,
    0.05,
  )
  if @engine_note is some(note) { output.engine.frequency.set_target_at_time(note, now, 0.1) }
}

// The notes that announce the state that the run is in.
live signal: List<F64> = match game.run.outcome() {
  some(:home(_)) => [523.0, 659.0, 784.0, 1047.0]
  some(:crashed(_)) => [147.0, 110.0, 73.0]
  none if game.is_paving => []
  none => if game.run.countdown() > 0 { [440.0] } else { [880.0] }
}

live countdown = game.run.countdown()

task announce {
  restart on @signal, @countdown

  if not @is_audible { return }
  output = @speaker else return
  for i, note in @signal {
    chime(output.context, note, output.context.current_time + F64(i) * 0.09)
  }
}

fn chime(context: AudioContext, note: F64, start: F64) {
  tone = OscillatorNode(context, frequency: note, type: :triangle)
  volume = GainNode(context)
  volume.gain.set_value_at_time(0.15, start)
  volume.gain.exponential_ramp_to_value_at_time(0.001, start + 0.35)
  tone.connect(volume)
  volume.connect(context.destination)
  tone.start(start)
  tone.stop(start + 0.35)
}
