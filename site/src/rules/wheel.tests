import ./road { Ground }

const cold = 100_000

// Level ground, paved at time 0 to these depths. None is a gap.
fn paved(depths: [Size?]) -> Road {
  var road = Road(depths.map(depth => Ground { height: 0, is_gap: depth is none }), 1_000_000)
  for depth in depths { road.lay(depth else 0, 0) }
  road
}

fn hub_height(road: Road, x: F64, now: Int) -> F64 {
  touch = contact(road, x, now) else panic("the wheel touches nothing")
  touch.hub.y
}

test "a wheel stands on cold asphalt, and sinks into warm" {
  road = paved([200, 200, 200, 200])
  expect hub_height(road, 0.7, cold).is_near(0.6, 1e-9)
  expect hub_height(road, 0.7, 12_000).is_near(0.5, 1e-9)
  expect hub_height(road, 0.7, 0).is_near(0.4, 1e-9)
}

test "a slope pushes square to itself" {
  // This rises 3 in 4.
  touch = contact(paved([0, 375, 750, 1125, 1500]), 1.0, cold) else panic("no contact")
  expect touch.hub.y.is_near(0.75 + 0.5, 1e-9)
  expect (touch.normal - Vector { x: -0.6, y: 0.8 }).length() < 1e-9
}

test "a wheel rolls over the lip of a gap, and then has nothing under it" {
  road = paved([100, 100, none, none, none, 100])
  expect hub_height(road, 0.74, cold).is_near(0.1 + 0.32, 1e-9)
  expect contact(road, 0.91, cold) is none
  expect contact(road, 2.09, cold) is none
}

type Depth = Size where it <= 1800

// The slow way to rest a wheel is to try every thousandth of a yard of the profile.
test "a wheel rests on exactly the profile that was laid" (depths: [Depth; 7], at: u8, age: u16) {
  road = paved(depths.map(depth => some(Size(depth))))
  x = 1.0 + F64(at) / 255.0
  heights = depths.map(depth => F64(depth - min(depth, 220) * max(24_000 - Int(age), 0) / 24_000))
  var highest = 0.0
  for mil in 0..3000 {
    across = F64(mil) / 1000.0 - x
    if across.abs() > 0.4 { continue }
    (low, high) = (heights[mil / 500], heights[mil / 500 + 1])
    height = (low + (high - low) * F64(mil % 500) / 500.0) / 1000.0
    highest = max(highest, height + max(0.16 - across * across, 0.0).sqrt())
  }

  expect hub_height(road, x, age).is_near(highest, 0.0001)
}

type Height = Int where -300 <= it <= 300
data Sample { ground: Height, depth: Depth, laid_at: u16, is_gap: Bool }

// Each thousandth of a yard of the road that can bear a wheel, as its x and y in mils.
fn bearing_points(samples: [Sample], now: Int) -> List<(Int, F64)> {
  heights = samples.map(sample => {
    left = (24_000 - (now - sample.laid_at)).clamp(0, 24_000)
    F64(sample.ground + sample.depth - min(sample.depth, 220) * left / 24_000)
  })

  var points = List<(Int, F64)>()
  for i, sample in samples {
    if sample.is_gap { continue }
    points.push((i * 500, heights[i]))
    if samples.get(i + 1)?.is_gap != false { continue }
    for step in 1..500 {
      points.push((i * 500 + step, heights[i] + (heights[i + 1] - heights[i]) * F64(step) / 500.0))
    }
  }

  points
}

test "on rough ground, by gaps and on asphalt of mixed ages, a tire touches and never cuts in" (
  samples: [Sample; 6],
  at: u8,
  now: u16,
) {
  var road = Road(samples.map(it => Ground { height: it.ground, is_gap: it.is_gap }), 1_000_000)
  for sample in samples { road.lay(sample.depth, sample.laid_at) }
  x = 750.5 + F64(at) * 4.0
  beneath = bearing_points(samples, now).filter(point => (F64(point.0) - x).abs() < 400.0)
  touch = contact(road, x / 1000.0, now) else {
    expect beneath.is_empty()
    return
  }

  hub = touch.hub * 1000.0
  distances = beneath.map(point => (F64(point.0) - hub.x).hypot(point.1 - hub.y))
  expect hub.x.is_near(x, 1e-6) and beneath.all(point => point.1 < hub.y)
  expect distances.all(distance => distance > 399.999)
    and distances.any(distance => distance < 400.1)

  // The push comes from where the tire touches, and that's the station whose softness drags on it.
  tread = hub - touch.normal * 400.0
  expect beneath.any(point => (F64(point.0) - tread.x).hypot(point.1 - tread.y) < 3.0)
  expect (F64(touch.station * 500) - tread.x).abs() < 250.001
}
