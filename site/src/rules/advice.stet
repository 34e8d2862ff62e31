// What the foreman would say to the player just now.
import ./bike { full_cover }
import ./course { Gap }
import ./kind { Kind }
import ./road { Road }
import ./run { Run }
import ./units { station_x }

pub table Advice | words: Str {
  steady         | "Keep the dots just above the ground. The plate takes a few yards to answer."
  thin           | "Too thin. Bare dirt is slow to ride, so tilt up a notch."
  thick          | "That's deep. It's fine in a hollow, but every ton you keep is 10 points."
  gap            | "Gap ahead. Stay low right up to the edge, since you'll be landing here."
  climb          | "Now tilt all the way up. Nothing is laid over a gap, so climbing is free."
  descend        | "Now tilt down, along the blue ramp. It's your takeoff on the way home."
  climb_gently   | "Now tilt up. A ramp lower than the blue line lands softer."
  descend_gently | "Now tilt down for your takeoff. A ramp lower than the blue line lands softer."
  level          | "Level off before the plate meets the ground."
  empty          | "The hopper is empty. Hurry on to the end."
  throttle       | "Hold the throttle to go. Hot asphalt is soft, and your wheels will sink."
  jump           | "Jump ahead. Keep your speed up, and lean forward for a moment in the air."
  home           | "Ride for the flag."
}

// A mat that's deeper than this many mils is worth a word.
const thick_mat = 400

pub fn advice(run: Run) -> Advice {
  ride = run.ride else return paving_advice(run.paver.road, run.course.gaps(), run.kind())
  x = ride.bike.position.x
  if not ride.has_set_off { return :throttle }
  if run.course.gaps().any(gap => F64(gap.near) < x < F64(gap.far + 30)) { :jump } else { :home }
}

fn paving_advice(road: Road, gaps: [Gap], kind: Kind) -> Advice {
  if road.hopper == 0 { return :empty }
  x = station_x(road.patches.size)
  if gaps.first_where(gap => F64(gap.near - 14) < x < F64(gap.far + 8)) is some(gap) {
    return gap_advice(gap, x, kind)
  }

  // Judging by the last few yards stops the advice from changing at every stone.
  recent = road.patches[max(road.patches.size - 8, 0)..]
  if recent.is_empty() { return :steady }
  depth = recent.sum(patch => patch.depth) / recent.size
  if depth < full_cover * 3 / 4 { :thin } else if depth > thick_mat { :thick } else { :steady }
}

fn gap_advice(gap: Gap, x: F64, kind: Kind) -> Advice {
  // The plate is slow to turn over, so the time to tilt down is well before the far lip.
  turn = F64(gap.far) - 4.0
  if x < F64(gap.near - 1) {
    :gap
  } else if x < turn {
    if kind == :race { :climb } else { :climb_gently }
  } else if x < F64(gap.far + 2) {
    if kind == :race { :descend } else { :descend_gently }
  } else {
    :level
  }
}
