// What stands beside the road: home, the signs and the cactuses.
import ../rules/course { Course }
import ../rules/road { Road }
import ./picture { on_ground, placed }

const post_spacing = 20

fn cactus_places(course: Course) -> List<F64> {
  List
    .filled_by(course.yards / 13 + 4, i => F64(i * 13 - 22) + 4.0 * F64(i * i).sin())
    .filter(
      x => not (-14.0 < x < 3.0
        or course.gaps().any(gap => F64(gap.near - 6) < x < F64(gap.far + 2)))
    )
}

pub view Landmarks(course: Course, road: Road) {
  for i, x in cactus_places(course) key i {
    (size, facing) = (0.6 + 0.15 * F64(i * 7 % 4), if i % 2 == 0 { 1.0 } else { -1.0 })
    <path
      class="cactus"
      transform="{placed(on_ground(road, x))} scale({size * facing},{size})"
      d="M0,20 V-230 M0,-80 h-34 q-22,0 -22,-24 v-60 M0,-125 h32 q22,0 22,-24 v-44"
    />
  }
  for distance in post_spacing..course.yards by post_spacing {
    if course.gaps().any(gap => gap.near - 6 < distance <= gap.far) { continue }
    <g class="post" transform={placed(on_ground(road, F64(distance)))}>
      <path d="M0,10 V-120"/>
      <rect x="-36" y="-160" width="72" height="44" rx="6"/>
      <text y="-127">"{distance}"</text>
    </g>
  }
  for gap in course.gaps() key gap.near {
    <g transform={placed(on_ground(road, F64(gap.near) - 3.5))}><Warning words="GAP"/></g>
  }
  <g transform={placed(on_ground(road, F64(course.yards) + 1.5))}><Warning words="END"/></g>
  <g transform={placed(on_ground(road, 0.0))}><Home/></g>
}

view Warning(words: Str) {
  <g class="warning">
    <path d="M0,10 V-230"/>
    <rect x="-46" y="-46" width="92" height="92" rx="10" transform="translate(0,-270) rotate(45)"/>
    <text y="-258">{words}</text>
  </g>
}

// The finish line is at the origin.
view Home() {
  <pattern id="checks" width="48" height="48" patternUnits="userSpaceOnUse">
    <rect width="48" height="48" fill="#fff8ea"/>
    <path d="M0,0h24v48h24v-24h-48z" fill="#23202a"/>
  </pattern>
  <g transform="translate(-860,0)">
    <path class="chimney" d="M110,-380 v-110 h56 v140z"/>
    <path class="wall" d="M0,10 V-300 L350,-440 L700,-300 V10z"/>
    <path class="roof" d="M-40,-284 L350,-440 L740,-284"/>
    <rect class="lit" x="340" y="-230" width="290" height="240"/>
    <rect class="lit" x="80" y="-210" width="150" height="110"/>
    <path class="bars" d="M155,-210 v110 M80,-155 h150 M340,-205 h290 M340,-180 h290"/>
    <text class="name" x="350" y="-280">"HOME"</text>
  </g>
  <path class="flagpole" d="M0,10 V-480"/>
  <path fill="url(#checks)" d="M-4,-480 q-50,24 -96,0 t-96,0 v120 q50,-24 96,0 t96,0z"/>
}
