// Where a round wheel comes to rest on the road. The road runs straight from one station to the
// next, and is neither smoothed nor sampled again.
import ./cooling
import ./road { Road }
import ./units { station_before, station_x, yards }
import ./vector { Vector }

pub const radius = 0.4

pub data Contact {
  hub: Vector,

  // The way that the road pushes on the wheel, as a vector of length 1.
  normal: Vector,

  // The station nearest to where the tire touches.
  station: Int,
}

// Lowers a wheel at x until it touches the road. It's none if there is only a gap below it.
pub fn contact(road: Road, x: F64, now: Int) -> Contact? {
  // The road's height is read only as it bears a wheel, and so never without the sinking.
  claim never uses Road.surface_at except [cooling.bearing_at]

  var touches = List<Contact>()
  for station in station_before(x - radius)..=station_before(x + radius) {
    start = point_at(road, station, now) else continue
    if on_corner(start, station, x) is some(touch) { touches.push(touch) }
    end = point_at(road, station + 1, now) else continue
    if on_slope(start, end, station, x) is some(touch) { touches.push(touch) }
  }

  touches.max_by(touch => touch.hub.y)
}

fn point_at(road: Road, station: Int, now: Int) -> Vector? {
  spec bearing = cooling.bearing_at(road, station, now)
  claim (result is none) == (bearing is none)
  claim if result is some(point) and bearing is some(height) {
    point.x == F64(station) / 2.0 and point.y == F64(height) / 1000.0
  }

  Vector { x: station_x(station), y: yards(try cooling.bearing_at(road, station, now)) }
}

fn on_corner(corner: Vector, station: Int, x: F64) -> Contact? {
  across = x - corner.x
  if across.abs() >= radius { return none }
  spoke = Vector { x: across, y: (radius * radius - across * across).sqrt() }
  Contact { hub: corner + spoke, normal: spoke / radius, station }
}

fn on_slope(start: Vector, end: Vector, station: Int, x: F64) -> Contact? {
  along = end - start
  normal = along.perpendicular() / along.length()
  share = (x - normal.x * radius - start.x) / along.x
  if share < 0.0 or share > 1.0 { return none }
  Contact {
    hub: start + along * share + normal * radius,
    normal,
    station: if share < 0.5 { station } else { station + 1 },
  }
}
