// The broken eggs on the road, each with its count.
import ../rules/course { Course }
import ../rules/crate { Splat }
import ../rules/road { Road }
import ../rules/units { station_before }
import ../rules/vector { Vector }
import ./picture { between, placed, surface_point }

// A wheel can hit while the bike's center is over a gap. That splat lies on the nearer lip.
pub fn resting_place(splat: Splat, course: Course, road: Road) -> Vector {
  x = match course.gaps().first_where(gap => F64(gap.near) < splat.x < F64(gap.far)) {
    some(gap) => F64(if splat.x < F64(gap.near + gap.far) / 2.0 { gap.near } else { gap.far })
    none => splat.x
  }

  station = station_before(x)
  between(surface_point(road, station), surface_point(road, station + 1), x)
}

pub view Splats(splats: [Splat], course: Course, road: Road) {
  for i, splat in splats key i {
    <g class="splat" transform={placed(resting_place(splat, course, road))}>
      <g transform="scale({(0.8 + F64(splat.eggs) / 20.0).to_fixed(2)})">
        <path class="white" d="M-52,4 q52,-28 104,0 l-16,6 q-8,40 -16,2 h-34 q-7,24 -14,-2z"/>
        <path class="yolk" d="M-18,0 a18,20 0 0 1 36,0 q-18,8 -36,0z"/>
      </g>
      <ellipse class="white" cy="88" rx="34" ry="40"/>
      <text y="103">"{splat.eggs}"</text>
    </g>
  }
}

test "a splat lies on the asphalt, or the ground, or the lip that's nearer" {
  var road = Course.creek.bare_road()
  for _ in 0..127 { road.lay(500, 0) }
  (x, lies_at, height) =
    each((10.25, 10.25, 0.5), (63.4, 63.0, 0.5), (69.2, 70.0, 0.0), (80.1, 80.1, 0.0))
  place = resting_place(Splat { x, eggs: 1 }, :creek, road)
  expect place.x.is_near(lies_at, 1e-9) and place.y.is_near(height, 0.04)
}
