// What the picture has to remember from one frame to the next. None of it affects the rules.
import ../rules/bike { Bike, Controls }
import ../rules/run { Outcome, Run }
import ../rules/vector { Vector }
import ./camera { Camera }
import ./haze { Puff, kicked_up, puff_life }
import ./paver_art { plate_position }
import ./picture { on_ground }
import ./wreck

// The scene is moved on in steps of at most this many seconds after a ride has ended.
const longest_step = 0.005

pub data Staging {
  camera: Camera,
  bike: Bike? = none,
  posture: F64 = 0.0,
  thrown_rider: Bike? = none,
  puffs: List<Puff> = [],
}

pub fn Staging.of(run: Run) -> Staging {
  bike = run.ride?.bike
  Staging { camera: shot(run, bike), bike }
}

// Catches up with the run after a frame that took `seconds`. The frame ended `spare` seconds after
// the run's last tick, and the bike is drawn that much further on, or it would judder.
pub fn Staging.follow(edit self, run: Run, controls: Controls, seconds: F64, spare: F64) {
  if run.ride is some(ride) {
    if ride.outcome is some(outcome) {
      steps = (seconds / longest_step).ceil().to_int_clamped()
      for _ in 0..steps { @play_out(outcome, run, seconds / F64(steps)) }
    } else {
      @bike = Bike { ..ride.bike, position: ride.bike.position + ride.bike.velocity * spare }
    }
  }

  @raise_puffs(run, seconds)
  @posture += (controls.lean.turn - @posture) * min(12.0 * seconds, 1.0)
  @camera = @camera.toward(shot(run, @bike), seconds)
}

// A bike that got home brakes to a stop, and one that didn't parts company with its rider.
fn Staging.play_out(edit self, outcome: Outcome, run: Run, seconds: F64) {
  edit bike = @bike else return
  if outcome is :home(_) {
    _ = bike.advance(Controls { brake: true }, run.paver.road, run.now, seconds)
    return
  }

  var rider = @thrown_rider else wreck.thrown_from(bike)
  wreck.tumble(edit bike, run.paver.road, seconds)
  wreck.tumble(edit rider, run.paver.road, seconds)
  @thrown_rider = rider
}

fn Staging.raise_puffs(edit self, run: Run, seconds: F64) {
  for edit puff in @puffs { puff.age += seconds }
  @puffs.retain(puff => puff.age < puff_life)
  if @thrown_rider is not none or (@puffs.last()?.age else 1.0) < 0.015 { return }
  bike = @bike else return
  if kicked_up(bike, run.paver.road, run.now) is some(puff) { @puffs.push(puff) }
}

// There is room ahead of whatever is moving, and more of it the faster that goes.
fn shot(run: Run, riding: Bike?) -> Camera {
  bike = riding else {
    edge = plate_position(run.paver, run.now)
    return Camera { subject: on_ground(run.paver.road, edge.x), across: 0.3, zoom: 1.0 }
  }

  // The camera stops at home, and lets the bike roll on past.
  ground = on_ground(run.paver.road, max(bike.position.x, -4.0))

  // Following half of a jump's height keeps both the bike and its landing in view.
  height = max(bike.position.y - ground.y - 1.0, 0.0)
  pace = min(bike.velocity.x.abs() / 22.0, 1.0)
  Camera {
    subject: ground + Vector { y: height / 2.0 },
    across: 0.62 + 0.14 * pace,
    zoom: 1.1 - 0.36 * pace,
  }
}
