// The paver: a tractor with a hopper, which tows the plate on long arms.
import ../rules/paver { Paver }
import ../rules/plate { Tilt }
import ../rules/road { Road }
import ../rules/units { station_x }
import ../rules/vector { Vector }
import ./picture { at_station, on_ground, placed, point, points }

// These are in yards ahead of the plate's trailing edge.
const plate_length = 1.2
const tractor_lead = 3.5

// The plate's angle is exaggerated a little, so that one notch can be seen.
const radians_per_notch = 0.045

// Where the plate's trailing edge is. The rules lay a station as the plate sets out for it, so the
// plate is somewhere between the last two.
pub fn plate_position(paver: Paver, now: Int) -> Vector {
  last = paver.road.patches.size - 1
  end = at_station(max(last, 0), paver.plate.height)
  previous = paver.road.patches.get(last - 1) else return end
  is_skirting = paver.road.ground_at(last - 1).is_gap
  start = if is_skirting {
    end - Vector { x: station_x(1), y: paver.plate.rise() }
  } else {
    picture.surface_point(paver.road, last - 1)
  }

  share = F64(min(now, paver.clock) - previous.laid_at) / F64(paver.clock - previous.laid_at)
  start + (end - start) * share
}

data Stance { center: Vector, angle: F64 }

// The tracks ride over small stones, so each end of them takes the average of the ground nearby.
fn tractor_stance(road: Road, x: F64) -> Stance {
  (rear, front) = (smoothed_ground(road, x - 1.1), smoothed_ground(road, x + 1.1))
  Stance { center: (rear + front) / 2.0, angle: (front.y - rear.y).atan2(front.x - rear.x) }
}

fn smoothed_ground(road: Road, x: F64) -> Vector {
  (on_ground(road, x - 0.5) + on_ground(road, x) + on_ground(road, x + 0.5)) / 3.0
}

// The plate shows its tilt at once, except that its nose can't go into the ground.
fn drawn_angle(road: Road, edge: Vector, tilt: Tilt) -> F64 {
  to_ground = on_ground(road, edge.x + plate_length) - edge
  max(F64(tilt) * radians_per_notch, to_ground.y.atan2(to_ground.x))
}

// The heap of hot mix that the plate is spreading.
fn fresh_mix(road: Road, edge: Vector) -> Text {
  toe = on_ground(road, edge.x + plate_length + 0.4)
  under = [1.0, 0.5, 0.0].map(ahead => on_ground(road, edge.x + ahead))
  points([edge, edge + Vector { x: plate_length, y: 0.1 }, toe] + under)
}

pub view PaverArt(paver: Paver, edge: Vector, tilt: Tilt) {
  live stance = tractor_stance(paver.road, edge.x + tractor_lead)
  live plate_angle = drawn_angle(paver.road, edge, tilt)
  live hitch = edge + Vector { x: 0.65, y: 0.5 }.rotated(@plate_angle)
  live pivot = @stance.center + Vector { x: 0.1, y: 0.85 }.rotated(@stance.angle)
  live ram = @stance.center + Vector { x: -1.55, y: 1.75 }.rotated(@stance.angle)
  live station = paver.road.patches.size - 1
  live is_skirting = paver.road.ground_at(@station).is_gap
  live is_spreading = paver.road.depth_at(@station) > 0
    and not (paver.road.is_complete() or paver.road.ground_at(@station + 3).is_gap)

  <g class="paver" class.skirting={@is_skirting}>
    if @is_spreading {
      <polygon class="mix" points={fresh_mix(paver.road, edge)}/>
    }
    <g transform={placed(@stance.center, @stance.angle)}>
      <Tractor fullness={F64(paver.road.hopper) / F64(paver.road.load)} travelled={edge.x}/>
    </g>
    <path class="ram" d="M{point(@ram)} L{point(@hitch)}"/>
    <path class="arm" d="M{point(@pivot)} L{point(@hitch)}"/>
    <circle class="pin" r="8" transform={placed(@pivot)}/>
    <g class="plate" transform={placed(edge, @plate_angle)}>
      <path class="body" d="M8,-10 V-44 q0,-14 14,-14 h72 l24,48z"/>
      <path class="stripes" d="M22,-14 l16,-26 M48,-14 l16,-26 M74,-14 l16,-26"/>
      <path class="sole" d="M0,-5 H112 q14,0 20,-14"/>
      <circle class="pin" cx="65" cy="-50" r="8"/>
    </g>
  </g>
}

// The middle of the tracks is at the origin.
view Tractor(fullness: F64, travelled: F64) {
  <path class="exhaust" d="M-14,-150 v-84"/>
  for i in 0..3 {
    <circle class="smoke" cx="-14" cy="-244" r="12" style.--turn={i}/>
  }
  <path class="canopy-posts" d="M-152,-150 v-138 M-52,-150 v-138"/>
  <path class="driver" d="M-112,-160 v-44 l34,14"/>
  <circle class="face" cx="-108" cy="-234" r="15"/>
  <path class="hard-hat" d="M-126,-237 a18,18 0 0 1 36,0 h8 v5 h-44z"/>
  <path class="canopy" d="M-176,-284 q4,-20 26,-20 h96 q22,0 26,20z"/>
  <circle class="beacon" cx="-102" cy="-310" r="9"/>
  <path
    class="heap"
    d="M24,0 q10,-46 40,-58 q30,-26 62,-14 q40,0 70,72z"
    transform="translate(0,-150) scale(1,{fullness.to_fixed(3)})"
  />
  <path class="body" d="M-168,-60 v-104 q0,-12 12,-12 h84 l16,22 h62 v94z"/>
  <path class="vents" d="M-140,-146 h48 M-140,-130 h48 M-140,-114 h48"/>
  <path class="body hopper" d="M6,-156 H214 L172,-60 H6z"/>
  <path class="ribs" d="M60,-146 v76 M112,-146 l-4,76 M164,-146 l-14,76"/>
  <rect class="track" x="-156" y="-66" width="312" height="62" rx="31"/>
  <rect
    class="tread"
    x="-156"
    y="-66"
    width="312"
    height="62"
    rx="31"
    stroke-dashoffset={picture.length(0.0 - travelled)}
  />
  for x in [-124, -62, 0, 62, 124] {
    <circle class="roller" cx={x} cy="-35" r={if x.abs() > 100 { 20 } else { 14 }}/>
  }
}
