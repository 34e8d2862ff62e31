// What the picture has to remember from one frame to the next. None of it affects the rules.
import ../rules/bike { Bike, Controls }
import ../rules/run { Run }
import ../rules/vector { Vector }
import ./camera { Camera }
import ./paver_art { plate_position }
import ./picture { on_ground }

pub data Staging { camera: Camera, bike: Bike? = none, posture: F64 = 0.0 }

pub fn Staging.of(run: Run) -> Staging {
  bike = run.ride?.bike
  Staging { camera: shot(run, bike), bike }
}

// Catches up with the run after a frame that took `seconds`. The frame ended `spare` seconds after
// the run's last tick, and the bike is drawn that much further on, or it would judder.
pub fn Staging.follow(edit self, run: Run, controls: Controls, seconds: F64, spare: F64) {
  @bike = run.ride.map(ride => {
    Bike { ..ride.bike, position: ride.bike.position + ride.bike.velocity * spare }
  })

  @posture += (controls.lean.turn - @posture) * min(12.0 * seconds, 1.0)
  @camera = @camera.toward(shot(run, @bike), seconds)
}

// There is room ahead of whatever is moving, and more of it the faster that goes.
fn shot(run: Run, riding: Bike?) -> Camera {
  bike = riding else {
    edge = plate_position(run.paver, run.now)
    return Camera { subject: on_ground(run.paver.road, edge.x), across: 0.3, zoom: 1.0 }
  }

  // Following half of a jump's height keeps both the bike and its landing in view.
  ground = on_ground(run.paver.road, bike.position.x)
  height = max(bike.position.y - ground.y - 1.0, 0.0)
  pace = min(bike.velocity.x.abs() / 22.0, 1.0)
  Camera {
    subject: ground + Vector { y: height / 2.0 },
    across: 0.62 + 0.14 * pace,
    zoom: 1.1 - 0.36 * pace,
  }
}
