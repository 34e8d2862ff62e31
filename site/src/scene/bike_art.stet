// The motorcycle and its rider. They face left, with the bike's center at the origin.
import ../rules/bike { Bike, front_mount, rear_mount }
import ../rules/crate { Eggs }
import ../rules/road { Road }
import ../rules/vector { Vector }
import ../rules/wheel
import ./picture { placed, point }

const steering_head = Vector { x: -0.5, y: 0.3 }
const swingarm_pivot = Vector { x: 0.14, y: -0.3 }

// Each egg that shows in the crate stands for up to this many.
const eggs_per_drawn_egg = 12

// The wheels are drawn where the rules put them. `eggs` is none if there's no crate.
pub view RiddenBike(bike: Bike, road: Road, now: Int, posture: F64, eggs: Eggs?) {
  <Machine
    bike={bike}
    front={bike.hub(front_mount, road, now)}
    rear={bike.hub(rear_mount, road, now)}
  >
    <EggCrate eggs={eggs}/>
    <Rider posture={posture}/>
  </Machine>
}

pub view WreckedBike(bike: Bike, rider: Bike, eggs: Eggs?) {
  <Machine bike={bike} front={bike.place(front_mount)} rear={bike.place(rear_mount)}>
    <EggCrate eggs={eggs}/>
  </Machine>
  <g class="thrown" transform="{placed(rider.position, rider.angle)} translate(0,35)">
    <Rider posture={1.0}/>
  </g>
}

// The fork and the swingarm reach out to wherever the wheels are.
view Machine(bike: Bike, front: Vector, rear: Vector, children: view()) {
  <g class="front-wheel" transform={rolled(front)}><Wheel/></g>
  <g class="rear-wheel" transform={rolled(rear)}><Wheel/></g>
  <path class="swingarm" d="M{point(bike.place(swingarm_pivot))} L{point(rear)}"/>
  <path class="fork" d="M{point(bike.place(steering_head))} L{point(front)}"/>
  <g class="bike" transform={placed(bike.position, bike.angle)}>
    <linearGradient id="beam">
      <stop stop-color="#fff3c400"/><stop offset="1" stop-color="#fff3c4"/>
    </linearGradient>
    <path class="beam" d="M-66,-26 L-760,-130 V110z"/>
    <path class="engine" d="M-34,0 h56 l6,26 l-14,16 h-36 l-14,-16z"/>
    <path class="pipe" d="M-34,14 q-12,26 20,24 q44,0 60,-30 l46,-12"/>
    <path class="paint" d="M-52,-28 q26,-16 54,4 l60,0 l52,-14 l-4,12 l-56,26 l-34,12 l-56,-4z"/>
    <path class="paint" d="M-58,-6 q-34,-14 -62,4 q32,-4 60,6z"/>
    <path class="seat" d="M0,-26 h62"/>
    <path class="bars" d="M-50,-30 l8,-20 h10"/>
    <circle class="lamp" cx="-61" cy="-26" r="9"/>
    children()
  </g>
}

fn rolled(hub: Vector) -> Text { placed(hub, -hub.x / wheel.radius) }

view Wheel() {
  <circle class="tire" r="34"/>
  <circle class="rim" r="26"/>
  <path class="spokes" d="M-26,0 H26 M-13,-22 L13,22 M-13,22 L13,-22"/>
  <circle class="hub" r="7"/>
}

view EggCrate(eggs: Eggs?) {
  whole = eggs else return

  <g class="crate" transform="translate(62,-30) rotate(-10)">
    for i in 0..whole.ceil_div(eggs_per_drawn_egg) {
      <ellipse class="egg" cx={10 + 15 * i} cy="-36" rx="8" ry="12"/>
    }
    <rect class="box" y="-32" width="65" height="32" rx="3"/>
    <path class="slats" d="M6,-21 h53 M6,-11 h53"/>
  </g>
}

// `posture` goes from -1, leaning back, to 1, leaning over the bars.
view Rider(posture: F64) {
  live hip = Vector { x: 0.28 - 0.16 * posture, y: 0.36 + 0.05 * posture.abs() }
  live shoulder = @hip + Vector { y: 0.46 }.rotated(0.62 + 0.34 * posture)
  live elbow = (@shoulder + Vector { x: -0.36, y: 0.5 }) / 2.0 + Vector { x: 0.04, y: -0.09 }

  <g class="rider">
    <path class="legs" d="M{point(@hip)} L-10,-10 L8,26"/>
    <path class="boot" d="M8,28 h-16"/>
    <path class="torso" d="M{point(@hip)} L{point(@shoulder)}"/>
    <path class="sleeve" d="M{point(@shoulder)} L{point(@elbow)} L-36,-50"/>
    <g transform={placed(@shoulder + Vector { x: -0.1, y: 0.21 })}>
      <path class="scarf" d="M10,14 q20,-12 34,-4 t30,-6"/>
      <circle class="helmet" r="18"/>
      <path class="visor" d="M-17,-2 h15"/>
    </g>
  </g>
}
