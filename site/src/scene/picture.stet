// The picture's coordinates. It has 100 units to the yard, and its y points down.
import ../rules/road { Road }
import ../rules/units { station_before, station_x, yards }
import ../rules/vector { Vector }

pub const units_per_yard = 100.0

// A tenth of a unit is a mil, so a height in the rules is drawn without rounding.
pub fn length(distance: F64) -> Text { (distance * units_per_yard).to_fixed(1) }

pub fn point(at: Vector) -> Text { "{length(at.x)},{length(0.0 - at.y)}" }

pub fn points(line: [Vector]) -> Text { line.map(at => point(at)).join(" ") }

// The transform for something that's drawn about its own origin. `angle` is counterclockwise.
pub fn placed(at: Vector, angle: F64 = 0.0) -> Text {
  "translate({point(at)}) rotate({(0.0 - angle).to_degrees().to_fixed(2)})"
}

pub fn at_station(station: Int, height: Int) -> Vector {
  Vector { x: station_x(station), y: yards(height) }
}

pub fn ground_point(road: Road, station: Int) -> Vector {
  at_station(station, road.ground_at(station).height)
}

pub fn surface_point(road: Road, station: Int) -> Vector {
  at_station(station, road.surface_at(station))
}

// The point of the ground that is x yards from home.
pub fn on_ground(road: Road, x: F64) -> Vector {
  station = station_before(x)
  between(ground_point(road, station), ground_point(road, station + 1), x)
}

// The point at x on the line from `start` to `end`.
pub fn between(start: Vector, end: Vector, x: F64) -> Vector {
  start + (end - start) * ((x - start.x) / (end.x - start.x))
}

// The runs of solid ground from station `first` to `last`, each as its own first and last station.
pub fn solid_spans(road: Road, first: Int, last: Int) -> List<(Int, Int)> {
  var spans = List<(Int, Int)>(), start = first
  for station in first..=last {
    if road.ground_at(station).is_gap {
      start = station + 1
    } else if station == last or road.ground_at(station + 1).is_gap {
      spans.push((start, station))
    }
  }

  spans
}

expect point(Vector { x: 1.5, y: 0.123 }) == "150.0,-12.3"
