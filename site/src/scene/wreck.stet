// How a bike and its rider tumble after a crash. It's only for show, since the run is over by then.
import ../rules/bike { Bike, gravity }
import ../rules/course
import ../rules/road { Road }
import ../rules/vector { Vector }

// A tumbling thing is treated as a ball of this radius.
const clearance = 0.55

// The rider is thrown up and on from the bike, and moves by the same four numbers.
pub fn thrown_from(bike: Bike) -> Bike {
  Bike { ..bike, velocity: Vector { x: bike.velocity.x * 0.8, y: 4.5 }, spin: 7.0 }
}

fn floor_at(road: Road, x: F64) -> F64? { (try road.surface_under(x)) + clearance }

pub fn tumble(edit body: Bike, road: Road, seconds: F64) {
  body.velocity.y -= gravity * seconds
  body.angle += body.spin * seconds
  next = body.position + body.velocity * seconds
  floor = floor_at(road, next.x) else F64.min_value()
  if next.y >= floor {
    body.position = next
  } else if body.position.y < floor - clearance {
    // It has met a wall.
    body.velocity.x *= -0.25
    body.position.y = next.y
    body.spin = 4.0
  } else {
    body.position = Vector { x: next.x, y: floor }
    body.velocity = Vector { x: body.velocity.x * 0.6, y: body.velocity.y.abs() * 0.4 }
    body.spin = -body.velocity.x * 0.9
  }
}

test "a wreck comes to rest on the road, or drops down the ravine that it's in" {
  road = course.Course.creek.bare_road()
  var on_road = Bike { position: Vector { x: 50.0, y: 2.0 }, velocity: Vector { x: -15.0 } }
  var in_ravine = Bike { position: Vector { x: 65.0, y: -1.0 }, velocity: Vector { x: -15.0 } }
  for _ in 0..200 {
    tumble(edit on_road, road, 0.016)
    tumble(edit in_ravine, road, 0.016)
  }

  expect on_road.position.y.is_near(clearance, 0.1) and on_road.velocity.x.abs() < 0.1
  expect in_ravine.position.y < -20.0 and 63.0 < in_ravine.position.x < 70.0
}

test "a wreck finds no ledge just inside either lip of a ravine" {
  var body = Bike { position: Vector { x: each(63.2, 69.8), y: 2.0 } }
  road = course.Course.creek.bare_road()
  for _ in 0..200 { tumble(edit body, road, 0.016) }
  expect body.position.y < -20.0
}
