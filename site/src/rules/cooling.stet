// How fresh asphalt cools, and how far a wheel sinks into it meanwhile.
import ./road { Patch, Road }

pub const cooling_time = 24_000

// However deep the asphalt is, a wheel only presses into this many mils at the top of it.
const soft_layer = 220

// How much longer a patch needs before it's hard.
pub fn time_to_set(patch: Patch, now: Int) -> Int {
  claim 0 <= result <= cooling_time
  claim if patch.laid_at <= now { result == max(24_000 - (now - patch.laid_at), 0) }

  (patch.laid_at + cooling_time - now).clamp(0, cooling_time)
}

// This goes from 1, as a patch is laid, to 0 when it has set.
pub fn heat(patch: Patch, now: Int) -> F64 { F64(time_to_set(patch, now)) / F64(cooling_time) }

// How many mils a wheel sinks into a patch.
pub fn sink(patch: Patch, now: Int) -> Int {
  spec age = now - patch.laid_at
  claim if 0 <= age <= 24_000 { result == min(patch.depth, 220) * (24_000 - age) / 24_000 }
  claim if age >= 24_000 { result == 0 }

  // A wheel never floats above the asphalt, or sinks through it into the ground.
  claim 0 <= result <= patch.depth

  min(patch.depth, soft_layer) * time_to_set(patch, now) / cooling_time
}

// Of two patches as deep as each other, the one that has had longer to cool is never the softer.
pub proof fn older_is_firmer(older: Patch, later: Int, newer: Patch, earlier: Int) {
  require older.depth == newer.depth and later - older.laid_at >= earlier - newer.laid_at
  claim sink(older, later) <= sink(newer, earlier)
}

pub fn sink_at(road: Road, station: Int, now: Int) -> Int {
  claim result
    == if 0 <= station < road.patches.size { sink(road.patches[station], now) } else { 0 }

  if road.patches.get(station) is some(patch) { sink(patch, now) } else { 0 }
}

// The height at which a station bears a wheel. It's none in a gap, where nothing does.
pub fn bearing_at(road: Road, station: Int, now: Int) -> Int? {
  spec ground = road.ground_at(station)
  claim (result is none) == ground.is_gap

  // A wheel is borne by the profile that was laid, less only what it sinks there.
  claim if result is some(height) {
    if road.patches.get(station) is some(patch) {
      height == road.ground[station].height + patch.depth - sink(patch, now)
    } else {
      height == ground.height
    }
  }

  if road.ground_at(station).is_gap { return none }
  road.surface_at(station) - sink_at(road, station, now)
}
