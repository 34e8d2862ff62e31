// The courses, and the ground that each one has.
import json { Json }
import math { pi }
import ./road { Ground, Road }
import ./units { mils_per_yard, pounds_per_ton, station_x, stations_per_yard }

pub table Course | title: Str      | yards: Size | tons: Size | roughness: F64 {
  creek          | "Dry Creek"     | 120         | 45         | 0.035
  potholes       | "Pothole Flats" | 160         | 60         | 0.07
  mesa           | "Mesa Steps"    | 180         | 65         | 0.05
  badlands       | "The Badlands"  | 200         | 70         | 0.075
  leap           | "Midnight Leap" | 220         | 70         | 0.06
}

pub Course is Json

pub table pitch(course: Course) -> Str {
  :creek    => "Two hollows, one gap, and plenty of asphalt."
  :potholes => "Fill the small holes. Is the big one worth it?"
  :mesa     => "Climb on the way out, and fly on the way home."
  :badlands => "Three gaps, and the first ramp you ride is still hot."
  :leap     => "The widest gap of all, by moonlight."
}

// A gap's two lips, in yards from home. The ride home takes off from `far` and lands past `near`.
pub data Gap { near: Int, far: Int }

pub fn Course.gaps(self) -> List<Gap> {
  match self {
    :creek => [Gap { near: 63, far: 70 }]
    :potholes => [Gap { near: 48, far: 57 }, Gap { near: 108, far: 117 }]
    :mesa => [Gap { near: 50, far: 63 }, Gap { near: 116, far: 128 }]
    :badlands => [
      Gap { near: 40, far: 51 },
      Gap { near: 98, far: 110 },
      Gap { near: 154, far: 162 },
    ]
    :leap => [Gap { near: 47, far: 64 }, Gap { near: 116, far: 127 }, Gap { near: 166, far: 175 }]
  }
}

// The lie of the land, as heights at distances from home. Both are in yards.
fn Course.contour(self) -> List<(Int, F64)> {
  match self {
    :creek => [
      (0, 0.0), (22, 0.0), (28, -0.7), (34, 0.0), (88, 0.0), (93, -0.35), (98, 0.0), (120, 0.0),
    ]
    :potholes => [
      (0, 0.0), (12, 0.0), (15, -0.6), (18, 0.0), (24, 0.0), (30, -1.0), (36, 0.0), (72, 0.0),
      (75, -0.7), (78, 0.0), (82, 0.0), (91, -1.3), (100, 0.0), (130, 0.0), (133, -0.6), (136, 0.0),
      (141, 0.0), (144, -0.5), (147, 0.0), (160, 0.0),
    ]
    :mesa => [
      (0, 0.0), (10, 0.0), (38, 1.6), (50, 1.6), (63, 2.2), (76, 2.2), (80, 1.7), (104, 4.0),
      (116, 4.0), (128, 4.4), (142, 4.4), (146, 3.9), (170, 5.6), (180, 5.6),
    ]
    :badlands => [
      (0, 0.0), (10, 0.0), (20, -0.8), (32, 0.2), (40, 0.2), (51, 0.2), (62, 0.0), (67, -0.7),
      (82, 0.8), (98, 0.4), (110, 0.5), (122, 0.1), (127, -0.7), (132, -0.1), (137, -0.7),
      (148, 0.2), (162, 0.2), (177, 0.0), (181, -0.5), (192, 0.5), (200, 0.5),
    ]
    :leap => [
      (0, 0.0), (14, 0.0), (18, -0.6), (22, 0.0), (46, 0.0), (64, 0.5), (80, -0.3), (108, 1.2),
      (116, 1.2), (127, 1.2), (140, 0.9), (144, 0.3), (148, 0.9), (166, 1.4), (181, 1.4),
      (194, 1.2), (212, 2.4), (220, 2.4),
    ]
  }
}

pub fn Course.stations(self) -> Size { @yards * stations_per_yard + 1 }

// The course's ground with nothing laid on it, and a full hopper.
pub fn Course.bare_road(self) -> Road {
  claim result.hopper == @tons * pounds_per_ton and result.patches.is_empty()
  claim result.ground.size == @yards * 2 + 1

  (contour, gaps) = (@contour(), @gaps())
  ground = List.filled_by(@stations(), station => {
    x = station_x(station)
    height = height_on(contour, x) + @roughness * bumps(x)
    Ground {
      height: (height * F64(mils_per_yard)).round().to_int_clamped(),
      is_gap: gaps.any(gap => F64(gap.near) < x < F64(gap.far)),
    }
  })

  Road(ground, @tons * pounds_per_ton)
}

// The land curves from each point of the contour to the next, and is level at each.
fn height_on(contour: [(Int, F64)], x: F64) -> F64 {
  next = contour.find_where(point => F64(point.0) > x) else contour.size - 1
  ((from, low), (to, high)) = (contour[next - 1], contour[next])
  share = (x - F64(from)) / F64(to - from)
  low + (high - low) * (1.0 - (share * pi).cos()) / 2.0
}

// Stones and ruts, from -1 to 1. The wavelengths have no common beat, so they don't seem to repeat.
fn bumps(x: F64) -> F64 {
  0.45 * (x * 1.7).sin() + 0.35 * (x * 2.9).sin() + 0.2 * (x * 4.7).sin()
}

pub fn Course.next(self) -> Course? { Course.all.get(Int(self) + 1) }
