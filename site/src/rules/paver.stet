// The paver, which tows the plate from one station to the next.
import json { Json }
import ./plate { Plate, Tilt }
import ./road { Ground, Road }

// What the player asks of the paver for one station.
pub data Move { tilt: Tilt = 0, is_hurrying: Bool = false }
pub Move is Json

// The mat starts about four inches deep.
const first_depth = 110

// No station gets more than one part in this many of what's in the hopper. So when the asphalt runs
// out, the mat tapers away, and doesn't end in a wall.
const taper = 6

pub type Paver {
  pub readonly road: Road,
  pub readonly plate: Plate,

  // When the plate reaches the last station that was laid.
  pub readonly clock: Int,

  // Every move so far. These are enough to lay the same road again.
  pub readonly moves: List<Move>,
}
  // The road is just what those moves lay, so it depends on nothing but them, the ground and the
  // load.
  claim @moves.size == @road.patches.size
  claim every i, patch in @road.patches {
    then = progress(@road.ground, @road.load, @moves[..i + 1])
    patch.depth == then.depth and patch.laid_at == then.clock
  }
  claim @plate.height == progress(@road.ground, @road.load, @moves).height
  claim @plate.slope == progress(@road.ground, @road.load, @moves).slope
  claim @clock == progress(@road.ground, @road.load, @moves).clock
  claim @road.hopper == progress(@road.ground, @road.load, @moves).hopper
  // Nothing is laid before the paver sets out, or after the time on its clock.
  claim 0 <= @clock and every patch in @road.patches { 0 < patch.laid_at <= @clock }

// How things stand after some moves. `depth` is what the last of them laid. The numbers are written
// out again on purpose, since changing one would change the road in every link that's been shared.
spec data Progress { height: Int, slope: Int, clock: Int, hopper: Int, depth: Int }

spec fn progress(ground: [Ground], load: Int, moves: [Move]) -> Progress {
  require 0 < ground.size and moves.size <= ground.size

  move = moves.last() else return Progress {
    height: ground[0].height + 110,
    slope: 0,
    clock: 0,
    hopper: load,
    depth: 0,
  }

  before = progress(ground, load, moves[..moves.size - 1])
  below = ground[moves.size - 1]
  shortfall = move.tilt * 400 - before.slope
  slope = before.slope + if shortfall > 0 { (shortfall + 5) / 6 } else { (shortfall - 5) / 6 }
  floating = min(max(before.height + slope / 20, below.height), below.height + 1800)
  height = min(floating, below.height + (before.hopper + 5) / 6)
  depth = if below.is_gap { 0 } else { height - below.height }
  Progress {
    height,
    slope,
    clock: before.clock + station_time(below.is_gap, move.is_hurrying),
    hopper: before.hopper - depth,
    depth,
  }
}

pub fn Paver.new(take road: Road) -> Paver {
  require road.patches.is_empty()
  claim identical(result.road, road) and result.clock == 0

  Paver {
    plate: Plate { height: road.ground_at(0).height + first_depth },
    road,
    clock: 0,
    moves: [],
  }
}

// How long the paver takes over one station. It's slower round a gap, since that's further.
table station_time(is_gap: Bool, is_hurrying: Bool) -> Int {
  false | false => 110
  false | true  => 45
  true  | false => 200
  true  | true  => 90
}

// Lays the next station.
pub fn Paver.advance(edit self, move: Move) {
  require not @road.is_complete()
  spec station = old @road.patches.size

  spec below = old @road.ground[station].height
  spec floating = old @plate.glide(move.tilt, below)

  // The plate goes where its tilt takes it, unless the hopper is too low to hold it up.
  claim @plate.slope == floating.slope
  claim @plate.height == min(floating.height, below + (old @road.hopper + 5) / 6)

  // The top of the new asphalt is where the plate passed, and it cools from when it passed.
  claim @road.patches.size == station + 1 and @moves == old @moves + [move]
  claim @road.ground[station].is_gap or @road.surface_at(station) == @plate.height
  claim @road.patches[station].laid_at == @clock and @clock > old @clock

  // What's been laid is never touched again.
  claim every i, patch in old @road.patches { @road.patches[i] == patch }
  claim @road.ground == old @road.ground and @road.load == old @road.load

  ground = @road.ground[@road.patches.size]
  glided = @plate.glide(move.tilt, ground.height)
  depth = min(glided.height - ground.height, @road.hopper.ceil_div(taper))
  @clock += station_time(ground.is_gap, move.is_hurrying)
  @road.lay(depth, @clock)
  @plate = Plate { ..glided, height: ground.height + depth }
  @moves.push(move)
}

// Makes the moves in order, for as long as there is road left to lay.
pub fn Paver.follow(edit self, moves: [Move]) {
  spec room = old @road.ground.size - old @road.patches.size
  claim @moves == old @moves + moves[..min(moves.size, room)]
  claim every i, patch in old @road.patches { @road.patches[i] == patch }
  claim @road.ground == old @road.ground and @road.load == old @road.load

  for move in moves {
    if not @road.is_complete() { @advance(move) }
  }
}

// The heights that the plate would pass through next, if the lever were left at `tilt`.
pub fn Paver.forecast(self, tilt: Tilt, stations: Size) -> List<Int> {
  var trial = copy self, heights = List<Int>()
  while heights.size < stations and not trial.road.is_complete() {
    trial.advance(Move { tilt })
    heights.push(trial.plate.height)
  }

  heights
}
