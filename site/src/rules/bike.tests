import math { pi }
import ./road { Ground }

const cold = 100_000
const throttle = Controls { throttle: true }

// 200 yards of level ground, paved at time 0. Where `depth_at` gives none, there is a gap.
fn paved(depth_at: fn(Int) -> Size?) -> Road {
  ground = List.filled_by(400, i => Ground { height: 0, is_gap: depth_at(i) is none })
  var road = Road(ground, 1_000_000)
  for i in 0..400 { road.lay(depth_at(i) else 0, 0) }
  road
}

fn ride(edit bike: Bike, controls: Controls, road: Road, now: Int, seconds: Int) -> Crash? {
  for _ in 0..seconds * 200 {
    if bike.advance(controls, road, now, 0.005) is some(crash) { return crash }
  }

  none
}

fn speed_after_sprint(road: Road, now: Int) -> F64 {
  var bike = Bike.parked(road, 195.0, now)
  expect ride(edit bike, throttle, road, now, 8) is none
  -bike.velocity.x
}

test "a parked bike stays where it is, with both wheels on the asphalt" {
  road = paved(_ => 100)
  var bike = Bike.parked(road, 50.0, cold)
  expect ride(edit bike, Controls {}, road, cold, 2) is none
  expect bike.position.x.is_near(50.0, 0.001)
  expect bike.hub(front_mount, road, cold).y.is_near(0.5, 1e-9)
  expect bike.hub(rear_mount, road, cold).y.is_near(0.5, 1e-9)
}

test "cold asphalt is fastest, warm is slower, and dirt is slowest" {
  road = paved(_ => 100)
  expect 22.0 < speed_after_sprint(road, cold) < 24.0
  expect 18.0 < speed_after_sprint(road, 12_000) < 20.0
  expect 13.0 < speed_after_sprint(paved(_ => 0), cold) < 15.0
}

// Lets the springs come to rest, and then gives the bike a push toward home.
fn rolling(road: Road, x: F64, now: Int) -> Bike {
  var bike = Bike.parked(road, x, cold)
  expect ride(edit bike, Controls { brake: true }, road, now, 4) is none
  Bike { ..bike, velocity: Vector { x: -20.0 } }
}

// On a level road with no sinking, the bike's center is this far above the asphalt.
const ride_height = 0.8343

test "a moving bike rides lower, and is slowed more, by just as much as it sinks" {
  // The last number is the speed that's lost in each yard.
  (depth, age, sunk, loss) = each(
    (200, 0, 200, 0.360),
    (200, 6000, 150, 0.276),
    (200, 18_000, 50, 0.108),
    (200, 24_000, 0, 0.024),
    (1000, 12_000, 110, 0.209),
    (30, 12_000, 15, 0.205),
    (0, 0, 0, 0.336),
  )
  road = paved(_ => depth)
  var bike = rolling(road, 150.0, age)
  start = bike.position.x
  expect ride(edit bike, Controls {}, road, age, 2) is none
  expect bike.position.y.is_near(F64(depth - sunk) / 1000.0 + ride_height, 0.004)
  expect ((bike.velocity.x + 20.0) / (start - bike.position.x)).is_near(loss, 0.002)
}

// A level mat, 200 mils deep, which has set everywhere but at the stations that are `fresh`.
fn patched(fresh: fn(Int) -> Bool) -> Road {
  var road = Road(List.filled(400, Ground { height: 0 }), 1_000_000)
  for i in 0..400 {
    road.lay(200, if fresh(i) { cold - 12_000 } else { 0 })
  }

  road
}

test "each wheel sinks by the age of the stretch that's under it" {
  (is_front_fresh, nose_down) = each((true, 1.0), (false, -1.0))
  road = patched(i => (i < 100) == is_front_fresh)
  var bike = Bike.parked(paved(_ => 200), 49.75, cold)
  expect ride(edit bike, Controls { brake: true }, road, cold, 3) is none
  drop = bike.hub(rear_mount, road, cold).y - bike.hub(front_mount, road, cold).y
  expect drop.is_near(0.1 * nose_down, 1e-9)
  expect bike.position.y.is_near(0.15 + ride_height, 0.004) and bike.angle * nose_down > 0.04
}

test "a bike is slowed on a soft stretch, and not before it or after it" {
  // That's from 100 to 130 yards.
  road = patched(i => 200 <= i < 260)
  var bike = rolling(road, 160.0, cold), speeds = List<F64>()
  for x in [150.0, 135.0, 122.0, 107.0, 90.0, 75.0] {
    while bike.position.x > x { expect bike.advance(Controls {}, road, cold, 0.005) is none }
    speeds.push(-bike.velocity.x)
  }

  expect (speeds[0] - speeds[1]).is_near(15.0 * 0.024, 0.02)
  expect (speeds[2] - speeds[3]).is_near(15.0 * 0.192, 0.05)
  expect (speeds[4] - speeds[5]).is_near(15.0 * 0.024, 0.02)
}

test "each wheel is dragged by the station that it's on, and not by one nearby" {
  // The ground is raised by as much as a wheel sinks, so the bike stays level. The soft stretch is
  // nearer than any other from 99.75 to 129.75 yards, and the wheels are 0.85 from the center.
  (x, soft_wheels) =
    each((130.65, 0.0), (130.55, 1.0), (128.95, 1.0), (128.85, 2.0), (100.55, 1.0), (98.85, 0.0))
  ground = List.filled_by(400, i => Ground { height: if 200 <= i < 260 { 100 } else { 0 } })
  var road = Road(ground, 1_000_000)
  for i in 0..400 {
    road.lay(200, if 200 <= i < 260 { cold - 12_000 } else { 0 })
  }

  var bike = rolling(road, 160.0, cold)
  bike.position.x = x
  expect bike.advance(Controls {}, road, cold, 0.005) is none
  expect ((bike.velocity.x + 20.0) / 0.1).is_near(0.024 + 0.084 * soft_wheels, 0.001)
}

test "the brake stops the bike, even with the throttle open" {
  road = paved(_ => 100)
  var bike = Bike { ..Bike.parked(road, 150.0, cold), velocity: Vector { x: -20.0 } }
  expect ride(edit bike, Controls { throttle: true, brake: true }, road, cold, 3) is none
  expect bike.velocity.length() < 0.01 and bike.position.x > 125.0
}

test "in the air, leaning turns the bike and the throttle does nothing" {
  road = paved(_ => 100)
  var forward = Bike { position: Vector { x: 50.0, y: 30.0 } }, back = copy forward
  _ = ride(edit forward, Controls { throttle: true, lean: :forward }, road, cold, 1)
  _ = ride(edit back, Controls { lean: :back }, road, cold, 1)
  expect forward.angle > 1.0 and back.angle == -forward.angle
  expect forward.position == back.position
}

// The gap is from 100 to 112 yards, and a ramp on its far side rises this much at each station.
fn jump(rise: Size) -> Crash? {
  road = paved(i => if 200 < i < 224 {
    none
  } else if 224 <= i < 236 {
    100 + (236 - i) * rise
  } else {
    100
  })

  var bike = Bike.parked(road, 170.0, cold)
  ride(edit bike, throttle, road, cold, 9)
}

test "a gap can't be crossed without a ramp, and can with one" {
  expect jump(0) == :slammed
  expect jump(80) is none
}

test "a bike that creeps over the lip falls in" {
  road = paved(i => if 200 < i < 224 { none } else { 100 })
  var bike = Bike.parked(road, 114.0, cold)
  expect ride(edit bike, throttle, road, cold, 5) == :fell
}

test "landing upside down is a crash" {
  var bike = Bike { position: Vector { x: 50.0, y: 3.0 }, angle: 3.1 }
  expect ride(edit bike, Controls {}, paved(_ => 100), cold, 2) == :flipped
}

// One step of a bike that's upside down, with its rider's head at (x, y).
fn crash_with_head_at(road: Road, x: F64, y: F64) -> Crash? {
  var bike = Bike { position: Vector { x: x - 0.1, y: y + 0.95 }, angle: pi }
  bike.advance(Controls {}, road, cold, 0.005)
}

test "the rider's head meets the top of the asphalt, however deep that is" {
  depth = each(0, 110, 1800)
  road = paved(i => if 100 <= i < 104 { depth } else { 0 })
  top = F64(depth) / 1000.0
  expect crash_with_head_at(road, 50.7, top + 0.14) == :flipped
  expect crash_with_head_at(road, 50.7, top + 0.16) is none
  expect crash_with_head_at(road, 54.0, 0.16) is none
}

test "in a gap there is nothing for the head to meet, until it's three yards down" {
  road = paved(i => if 200 < i < 224 { none } else { 1000 })
  expect [0.0, -2.99, -3.01].map(y => crash_with_head_at(road, 106.0, y)) == [none, none, :fell]
}

test "a gap is open to the head right up to both of its lips" {
  // The lips are at 100 and 112 yards.
  road = paved(i => if 200 < i < 224 { none } else { 100 })
  expect [99.95, 100.05, 100.45, 111.95, 112.05].map(x => crash_with_head_at(road, x, 0.0))
    == [:flipped, none, none, none, :flipped]
}

test "on a ramp, the head meets the slope between two stations" {
  // From 50 to 50.5 yards, the asphalt goes from 1 yard deep to `next`.
  (next, top) = each((1160, 1.144), (840, 0.856))
  road = paved(i => if i <= 100 { 1000 } else { next })
  expect crash_with_head_at(road, 50.45, top + 0.14) == :flipped
  expect crash_with_head_at(road, 50.45, top + 0.16) is none
}

type Depth = Size where it <= 1800
data Sample { depth: Depth, is_gap: Bool }

// Whether the head counts as having hit a road of these stations, `x` yards along it.
fn hits_head(samples: [Sample], x: F64, y: F64) -> Bool {
  var road = Road(samples.map(sample => Ground { height: 0, is_gap: sample.is_gap }), 1_000_000)
  for sample in samples { road.lay(sample.depth, 0) }
  crash_with_head_at(road, x, y) == :flipped
}

test "the head meets any road just as it meets its mirror image" (samples: [Sample; 5], at: u8) {
  // These keep clear of the stations themselves, where rounding could tip the answer.
  x = (F64(at) + 0.5) / 128.0
  for step in 0..40 {
    y = F64(step) / 20.0 + 0.000_001
    expect hits_head(samples, x, y) == hits_head(samples.reversed(), 2.0 - x, y)
  }
}

test "either wheel is wrecked by a wall of asphalt, and rolls up a low step" {
  (depth, crash) = each((1000, some(Crash.slammed)), (300, none))
  is_backward = each(false, true)
  road = paved(i => if (i < 100) == is_backward { 100 } else { depth })
  var bike = Bike.parked(road, if is_backward { 46.0 } else { 54.0 }, cold)
  bike.velocity.x = if is_backward { 20.0 } else { -20.0 }
  expect ride(edit bike, Controls {}, road, cold, 1) == crash
}

fn jolt_of_a_tick(bike: Bike, controls: Controls, road: Road) -> F64 {
  var later = bike
  expect later.advance(controls, road, cold, 0.005) is none
  later.jolt_since(bike, 0.005)
}

test "the jolt is 1 g at rest and 0 in the air, and counts a push along the road too" {
  road = paved(_ => 100)
  moving = rolling(road, 150.0, cold)
  resting = Bike { ..moving, velocity: Vector {} }
  flying = Bike { ..moving, position: Vector { x: 150.0, y: 9.0 }, spin: 3.0 }
  expect jolt_of_a_tick(resting, Controls {}, road).is_near(1.0, 0.001)
  expect jolt_of_a_tick(flying, Controls { throttle: true, lean: :back }, road).is_near(0.0, 1e-9)

  // The road bears a weight of 12, each brake pulls back by 8, and the drag is 0.48.
  braking = jolt_of_a_tick(moving, Controls { brake: true }, road)
  expect braking.is_near(F64(12).hypot(16.48) / 12.0, 0.001)
}
