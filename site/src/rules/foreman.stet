// The foreman, who can pave and ride any course by himself. He plays behind the title, chalks the
// ramps that he would lay, and shows the tests that every course can be finished.
import ./bike { Bike, Controls, Lean }
import ./course { Gap }
import ./paver { Move, Paver }
import ./plate { Tilt, max_depth, max_tilt }
import ./road { Road }
import ./run { Run }
import ./units { stations_per_yard }

// He aims for a mat this many mils deep over the highest stone nearby.
const mat_depth = 65
const stones_within = 3

// He fills a hollow as high as the ground is within this many stations, on both sides.
const bridges_within = 14

// He judges a tilt by where it would take the plate over this many stations.
const look_ahead = 9

// The chalk line for a gap's hump, which has a height in mils for each station from `first`.
pub data Chalk { first: Int, heights: List<Int> }

// The takeoff is on the far side, and a wider gap gets a taller and steeper one.
pub fn chalk(road: Road, gap: Gap) -> Chalk {
  (near, far) = (gap.near * stations_per_yard, gap.far * stations_per_yard)
  width = gap.far - gap.near
  lip = min(600 + 55 * width, 1500)
  (climb, descent) = (140, min(80 + 5 * width, 150))
  first = near - 1
  heights = List.filled_by(far + lip / descent + 1 - first, i => {
    rising = road.ground_at(near).height + mat_depth + climb * i
    falling = road.ground_at(far).height + lip + descent * (far - first - i)
    min(min(rising, falling), road.ground_at(first + i).height + max_depth)
  })

  Chalk { first, heights }
}

// The height that he wants the road to have at each station.
pub fn plan(road: Road, gaps: [Gap]) -> List<Int> {
  var heights = List.filled_by(road.ground.size, station => mat_height(road, station))
  for gap in gaps {
    line = chalk(road, gap)
    for i, height in line.heights {
      heights[line.first + i] = max(heights[line.first + i], height)
    }
  }

  heights
}

fn mat_height(road: Road, station: Int) -> Int {
  stones = highest_ground(road, station - stones_within, station + stones_within)
  rim = min(
    highest_ground(road, station - bridges_within, station),
    highest_ground(road, station, station + bridges_within),
  )
  max(stones, rim) + mat_depth
}

fn highest_ground(road: Road, first: Int, last: Int) -> Int {
  var highest = road.ground_at(first).height
  for station in first..=last { highest = max(highest, road.ground_at(station).height) }
  highest
}

// Every move that he makes to pave a road.
pub fn moves(road: Road, gaps: [Gap]) -> List<Move> {
  heights = plan(road, gaps)
  var paver = Paver(road)
  while not paver.road.is_complete() { paver.advance(Move { tilt: best_tilt(paver, heights) }) }
  paver.moves
}

fn best_tilt(paver: Paver, heights: [Int]) -> Tilt {
  var best: Tilt = 0
  for tilt in -max_tilt..=max_tilt {
    if miss(paver, tilt, heights) < miss(paver, best, heights) { best = tilt }
  }

  best
}

fn miss(paver: Paver, tilt: Tilt, heights: [Int]) -> Int {
  next = paver.road.patches.size
  var trial = paver.plate, total = 0
  for station in next..min(next + look_ahead, heights.size) {
    trial = trial.glide(tilt, paver.road.ground[station].height)
    total += (trial.height - heights[station]).pow(2)
  }

  total
}

// He never lifts off the throttle, and leans to keep the bike level.
pub fn controls(run: Run) -> Controls {
  ride = run.ride else return Controls {}
  Controls { throttle: true, lean: levelling_lean(ride.bike) }
}

fn levelling_lean(bike: Bike) -> Lean {
  coming_angle = bike.angle + bike.spin * 0.25
  if coming_angle > 0.2 { :back } else if coming_angle < -0.35 { :forward } else { :upright }
}
