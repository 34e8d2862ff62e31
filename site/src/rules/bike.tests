import ./road { Ground }

const cold = 100_000
const throttle = Controls { throttle: true }

// 200 yards of level ground, paved at time 0. Where `depth_at` gives none, there is a gap.
fn paved(depth_at: fn(Int) -> Size?) -> Road {
  ground = List.filled_by(400, i => Ground { height: 0, is_gap: depth_at(i) is none })
  var road = Road(ground, 1_000_000)
  for i in 0..400 { road.lay(depth_at(i) else 0, 0) }
  road
}

fn ride(edit bike: Bike, controls: Controls, road: Road, now: Int, seconds: Int) -> Crash? {
  for _ in 0..seconds * 200 {
    if bike.advance(controls, road, now, 0.005) is some(crash) { return crash }
  }

  none
}

fn speed_after_sprint(road: Road, now: Int) -> F64 {
  var bike = Bike.parked(road, 195.0, now)
  expect ride(edit bike, throttle, road, now, 8) is none
  -bike.velocity.x
}

test "a parked bike stays where it is, with both wheels on the asphalt" {
  road = paved(_ => 100)
  var bike = Bike.parked(road, 50.0, cold)
  expect ride(edit bike, Controls {}, road, cold, 2) is none
  expect bike.position.x.is_near(50.0, 0.001)
  expect bike.hub(front_mount, road, cold).y.is_near(0.5, 1e-9)
  expect bike.hub(rear_mount, road, cold).y.is_near(0.5, 1e-9)
}

test "cold asphalt is fastest, warm is slower, and dirt is slowest" {
  road = paved(_ => 100)
  expect 22.0 < speed_after_sprint(road, cold) < 24.0
  expect 18.0 < speed_after_sprint(road, 12_000) < 20.0
  expect 13.0 < speed_after_sprint(paved(_ => 0), cold) < 15.0
}

test "the brake stops the bike, even with the throttle open" {
  road = paved(_ => 100)
  var bike = Bike { ..Bike.parked(road, 150.0, cold), velocity: Vector { x: -20.0 } }
  expect ride(edit bike, Controls { throttle: true, brake: true }, road, cold, 3) is none
  expect bike.velocity.length() < 0.01 and bike.position.x > 125.0
}

test "in the air, leaning turns the bike and the throttle does nothing" {
  road = paved(_ => 100)
  var forward = Bike { position: Vector { x: 50.0, y: 30.0 } }, back = copy forward
  _ = ride(edit forward, Controls { throttle: true, lean: :forward }, road, cold, 1)
  _ = ride(edit back, Controls { lean: :back }, road, cold, 1)
  expect forward.angle > 1.0 and back.angle == -forward.angle
  expect forward.position == back.position
}

// The gap is from 100 to 112 yards, and a ramp on its far side rises this much at each station.
fn jump(rise: Size) -> Crash? {
  road = paved(i => if 200 < i < 224 {
    none
  } else if 224 <= i < 236 {
    100 + (236 - i) * rise
  } else {
    100
  })

  var bike = Bike.parked(road, 170.0, cold)
  ride(edit bike, throttle, road, cold, 9)
}

test "a gap can't be crossed without a ramp, and can with one" {
  expect jump(0) == :slammed
  expect jump(80) is none
}

test "a bike that creeps over the lip falls in" {
  road = paved(i => if 200 < i < 224 { none } else { 100 })
  var bike = Bike.parked(road, 114.0, cold)
  expect ride(edit bike, throttle, road, cold, 5) == :fell
}

test "landing upside down is a crash" {
  var bike = Bike { position: Vector { x: 50.0, y: 3.0 }, angle: 3.1 }
  expect ride(edit bike, Controls {}, paved(_ => 100), cold, 2) == :flipped
}
