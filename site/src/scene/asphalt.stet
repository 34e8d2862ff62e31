// The asphalt, drawn point for point from the road, and colored by how hot it still is.
import ../rules/cooling
import ../rules/road { Road }
import ../rules/units { station_x }
import ./picture { ground_point, length, points, solid_spans, surface_point }

// The color is taken at every so many stations, and blended in between.
const color_spacing = 8

// One polygon for each stretch between gaps, out along the surface and back along the ground.
pub fn outlines(road: Road) -> List<Text> {
  solid_spans(road, 0, road.patches.size - 1).map(((first, last)) => {
    count = last - first + 1
    surface = List.filled_by(count, i => surface_point(road, first + i))
    ground = List.filled_by(count, i => ground_point(road, last - i))
    points(surface + ground)
  })
}

// The heat at a station, as a percentage. What has yet to be laid will be as hot as can be.
fn heat_percent(road: Road, station: Int, now: Int) -> Int {
  patch = road.patches.get(min(station, road.ground.size - 1)) else return 100
  (cooling.heat(patch, now) * 100.0).round().to_int_clamped()
}

// Whatever is filled with `url(#heat)` glows as the road does at that distance.
pub view HeatGradient(road: Road, now: Int) {
  live stops = road.ground.size.ceil_div(color_spacing)

  <linearGradient
    id="heat"
    gradientUnits="userSpaceOnUse"
    x1="0"
    x2={length(station_x(@stops * color_spacing))}
  >
    for i in 0..=@stops {
      <stop
        offset={F64(i) / F64(@stops)}
        style.--heat="{heat_percent(road, i * color_spacing, now)}%"
      />
    }
  </linearGradient>
}

pub view Asphalt(road: Road) {
  live pieces = outlines(road)

  <g class="mat">
    for i, outline in @pieces key i { <polygon class="asphalt" points={outline}/> }
  </g>
  for i, outline in @pieces key i { <polygon class="glow" points={outline}/> }
}
