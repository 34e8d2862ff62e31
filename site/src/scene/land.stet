// The ground in cross section, and the ravines that cut it.
import ../rules/road { Road }
import ../rules/vector { Vector }
import ./picture { ground_point, points, solid_spans }

// The land is drawn for this many stations past each end of the road, and this many yards down.
const margin = 160
const bottom = 40

// The cliff below a lip, from the top down. It's undercut toward `inward`, so that nothing is drawn
// where a wheel could pass.
fn cliff(lip: Vector, inward: F64) -> List<Vector> {
  List.filled_by(bottom, i => {
    notch = 0.2 + 0.2 * (lip.x + F64(i) * 2.3).sin()
    lip + Vector { x: inward * notch, y: -0.6 - F64(i) * 0.9 }
  })
}

fn top_line(road: Road, first: Int, last: Int) -> List<Vector> {
  List.filled_by(last - first + 1, i => ground_point(road, first + i))
}

fn outline(top: [Vector]) -> Text {
  points(cliff(top[0], 1.0).reversed() + top + cliff(top[top.size - 1], -1.0))
}

// The back wall of a ravine. The paver's detour runs along the top of it.
fn back_wall(road: Road, near: Int, far: Int) -> Text {
  rim = top_line(road, near - 2, far + 2)
  below = Vector { y: -F64(bottom) }
  points([rim[0] + below] + rim + [rim[rim.size - 1] + below])
}

// The detour's railing is taken down for the ride, when it could be mistaken for a bridge.
pub view Ravines(road: Road, is_detour_open: Bool) {
  live spans = solid_spans(road, 0, road.ground.size - 1)

  <linearGradient id="ravine" x2="0" y2="0.25">
    <stop class="ravine-top"/>
    <stop class="ravine-bottom" offset="1"/>
  </linearGradient>
  for i in 1..@spans.size {
    <polygon class="ravine" points={back_wall(road, @spans[i - 1].1, @spans[i].0)}/>
    if not is_detour_open { continue }
    rail = points(top_line(road, @spans[i - 1].1, @spans[i].0))
    <polyline class="rail-posts" points={rail} transform="translate(0,-20)"/>
    <polyline class="rail" points={rail} transform="translate(0,-40)"/>
  }
}

pub view Land(road: Road) {
  <Strata/>
  for i, (first, last) in solid_spans(road, -margin, road.ground.size + margin) key i {
    top = top_line(road, first, last)
    <polygon class="earth" points={outline(top)}/>
    <polygon
      class="topsoil"
      points={points(top + top.reversed().map(at => at - Vector { y: 0.22 }))}
    />
  }
}

view Strata() {
  <pattern id="strata" width="1400" height="760" patternUnits="userSpaceOnUse">
    <rect class="rock" width="1400" height="760"/>
    <path class="dark-seam" d="M0,150 q350,-50 700,0 t700,0 v70 q-350,40 -700,-10 t-700,10z"/>
    <path class="pale-seam" d="M0,330 q350,45 700,0 t700,0 v26 q-350,-35 -700,8 t-700,-8z"/>
    <path class="dark-seam" d="M0,480 q350,-30 700,10 t700,-10 v130 q-350,-40 -700,0 t-700,0z"/>
    <path class="pebbles" d="M90,80h14 M380,290h22 M560,70h8 M820,420h18 M1010,100h20 M1240,270h9"/>
    <path
      class="pebbles"
      d="M210,430h9 M690,690h20 M1150,700h9 M300,680h16 M930,280h6 M1330,420h16"
    />
  </pattern>
}
