// The motorcycle: one rigid body on two sprung wheels. It faces home, which is toward lower x.
// Lengths are in yards and times in seconds, and the bike has a mass of 1.
import ./cooling
import ./road { Road }
import ./units { station_before, yards }
import ./vector { Vector }
import ./wheel { Contact }

pub const gravity = 12.0
const inertia = 0.62

// Where the parts are from the bike's center, with the springs at full stretch.
pub const front_mount = Vector { x: -0.85, y: -0.5 }
pub const rear_mount = Vector { x: 0.85, y: -0.5 }
const helmet = Vector { x: -0.1, y: 0.95 }

// The springs stiffen as they close, and a wheel that's driven up past `travel` is wrecked.
const spring = 80.0
const bump_stop = 2600.0
const damper = 7.0
const travel = 0.7

const engine_pull = 11.0
const top_speed = 25.0
const brake_pull = 8.0
const grip = 1.5
const lean_torque = 5.6
const spin_damping = 3.0

// A rider who isn't leaning steadies the bike.
const steadying = 2.5

// Each of these is the drag on a wheel for each unit of its load and its speed.
const asphalt_drag = 0.002
const dirt_drag = 0.028
const drag_per_yard_sunk = 0.14

// A mat that's thinner than this many mils, or about two inches, is partly dirt to a tire.
pub const full_cover = 60

// A bike that has dropped this far into a gap is lost.
const fatal_drop = 3.0

pub table Lean | turn: F64 {
  forward      | 1.0
  upright      | 0.0
  back         | -1.0
}

pub data Controls { throttle: Bool = false, brake: Bool = false, lean: Lean = :upright }

pub type Crash = fell | slammed | flipped

// `angle` and `spin` are counterclockwise, so the nose is down when `angle` is positive.
pub data Bike { position: Vector, velocity: Vector = Vector {}, angle: F64 = 0.0, spin: F64 = 0.0 }

// A bike that stands on the road at x.
pub fn Bike.parked(road: Road, x: F64, now: Int) -> Bike {
  front = wheel.contact(road, x + front_mount.x, now) else panic("parked over a gap")
  rear = wheel.contact(road, x + rear_mount.x, now) else panic("parked over a gap")
  angle = (rear.hub.y - front.hub.y).atan2(rear.hub.x - front.hub.x)
  sag = gravity / (2.0 * spring)
  lift = Vector { y: -front_mount.y - sag }.rotated(angle)
  Bike { position: (front.hub + rear.hub) / 2.0 + lift, angle }
}

// Where a part of the bike is in the world.
pub fn Bike.place(self, part: Vector) -> Vector { @position + part.rotated(@angle) }

// How the wheel on `mount` touches the road. It's none while that wheel is in the air.
pub fn Bike.footing(self, mount: Vector, road: Road, now: Int) -> Contact? {
  spec lowest = @place(mount)
  spec below = wheel.contact(road, lowest.x, now)
  claim identical(
    result,
    if below is some(touch) and touch.hub.y >= lowest.y { below } else { none },
  )

  stretched = @place(mount)
  touch = try wheel.contact(road, stretched.x, now)
  if touch.hub.y >= stretched.y { touch } else { none }
}

// Where the middle of a wheel is. On the ground, that's exactly where the road puts it, unless the
// road is beyond the spring's travel, as the lip is for a wheel that meets the wall of a ravine.
pub fn Bike.hub(self, mount: Vector, road: Road, now: Int) -> Vector {
  spec lowest = @place(mount)
  spec borne = @footing(mount, road, now)?.hub else lowest
  claim identical(result, if borne.y - lowest.y > 0.7 { lowest } else { borne })

  // A wheel is never further up than its spring can take it.
  claim not (result.y - lowest.y > 0.7)

  stretched = @place(mount)
  touch = @footing(mount, road, now) else return stretched
  if touch.hub.y - stretched.y > travel { stretched } else { touch.hub }
}

// Moves the bike on by a short time, unless it has crashed.
pub fn Bike.advance(edit self, controls: Controls, road: Road, now: Int, seconds: F64) -> Crash? {
  // The springs and the drag both go by this road, as soft as it is now.
  claim before cooling.bearing_at(under, _, time) { identical(under, road) and time == now }
  claim before cooling.sink_at(under, _, time) { identical(under, road) and time == now }

  // The rider's head meets the top of the asphalt, which runs straight from one station to the
  // next, and meets nothing between the lips of a gap.
  spec head = old @place(Vector { x: -0.1, y: 0.95 })
  spec station = station_before(head.x)
  spec ground = road.ground_at(station)
  spec is_over_gap = ground.is_gap or road.ground_at(station + 1).is_gap
  spec from = laid_height(road, station)
  spec top = from + (laid_height(road, station + 1) - from) * (head.x * 2.0 - F64(station))
  claim (result == :flipped) == (not is_over_gap and head.y - top < 0.15)
  claim (result == :fell) == (is_over_gap and head.y - F64(ground.height) / 1000.0 < -3.0)

  // A bike can't carry on with a wheel driven into the road, and a crash leaves it where it was.
  claim if result is none { not is_bottomed_out(old self, road, now) }
  claim if result == :slammed { is_bottomed_out(old self, road, now) }
  claim if result is not none { identical(self, old self) }

  if @body_crash(road) is some(crash) { return crash }
  var force = Vector { y: -gravity }
  var torque = controls.lean.turn * lean_torque - @spin * spin_damping * inertia
  if controls.lean == :upright { torque -= steadying * (@angle.sin() + @spin * inertia) }
  for mount in [front_mount, rear_mount] {
    touch = @footing(mount, road, now) else continue
    squeeze = touch.hub.y - @place(mount).y
    if squeeze > travel { return :slammed }
    arm = touch.hub - @position
    velocity = @velocity + arm.perpendicular() * @spin
    load = spring_load(squeeze * touch.normal.y, -velocity.dot(touch.normal))
    forward = touch.normal.perpendicular()
    speed = velocity.dot(forward)
    pull = tire_pull(controls, mount == rear_mount, speed).clamp(-grip * load, grip * load)
    push = touch.normal * load + forward * (pull - drag(road, touch.station, now) * load * speed)
    force += push
    torque += arm.cross(push)
  }

  @velocity += force * seconds
  @spin += torque / inertia * seconds
  @position += @velocity * seconds
  @angle += @spin * seconds
  none
}

// The road's whole push on the bike since it was `earlier`, over its weight. Only the road and
// gravity change its velocity, so the push is whatever gravity doesn't account for.
pub fn Bike.jolt_since(self, earlier: Bike, seconds: F64) -> F64 {
  ((@velocity - earlier.velocity) / seconds + Vector { y: gravity }).length() / gravity
}

spec fn laid_height(road: Road, station: Int) -> F64 {
  F64(road.ground_at(station).height + (road.patches.get(station)?.depth else 0)) / 1000.0
}

spec fn is_bottomed_out(bike: Bike, road: Road, now: Int) -> Bool {
  any mount in [front_mount, rear_mount] {
    bike.footing(mount, road, now) is some(touch) and touch.hub.y - bike.place(mount).y > 0.7
  }
}

fn Bike.body_crash(self, road: Road) -> Crash? {
  head = @place(helmet)
  if road.surface_under(head.x) is some(top) {
    if head.y - top < 0.15 { :flipped } else { none }
  } else {
    rim = yards(road.ground_at(station_before(head.x)).height)
    if head.y - rim < -fatal_drop { :fell } else { none }
  }
}

// A wheel can push on the road, but can't pull on it.
fn spring_load(squeeze: F64, closing_speed: F64) -> F64 {
  max(spring * squeeze + bump_stop * squeeze.powi(3) + damper * closing_speed, 0.0)
}

// What the engine or the brake asks of a tire. The brake wins if both are on.
fn tire_pull(controls: Controls, is_driven: Bool, speed: F64) -> F64 {
  // Easing off near a standstill stops the brake from shaking the bike to and fro.
  if controls.brake { return -brake_pull * (speed * 4.0).clamp(-1.0, 1.0) }
  if controls.throttle and is_driven { engine_pull * (1.0 - speed / top_speed) } else { 0.0 }
}

fn drag(road: Road, station: Int, now: Int) -> F64 {
  cover = F64(min(road.depth_at(station), full_cover)) / F64(full_cover)
  sunk = yards(cooling.sink_at(road, station, now))
  dirt_drag + (asphalt_drag - dirt_drag) * cover + drag_per_yard_sunk * sunk
}
