// Steam off hot asphalt, and what the rear tire throws up.
import ../rules/bike { Bike, full_cover, rear_mount }
import ../rules/cooling
import ../rules/road { Road }
import ../rules/units { station_before }
import ../rules/vector { Vector }
import ../rules/wheel
import ./picture { length, surface_point }

// There is a wisp of steam at every so many stations, and each takes this many ms to rise.
const wisp_spacing = 5
const wisp_time = 1700
const wisps_in_view = 20

// Steam needs no memory, since each wisp's height follows from its station and the time.
pub view Steam(road: Road, now: Int, near: F64) {
  live first = station_before(near) / wisp_spacing - wisps_in_view * 2 / 3

  for wisp in @first..@first + wisps_in_view {
    patch = road.patches.get(wisp * wisp_spacing) else continue
    heat = cooling.heat(patch, now)
    if patch.depth < full_cover / 2 or heat == 0.0 { continue }
    risen = F64((now + wisp * wisp * 389) % wisp_time) / F64(wisp_time)
    at = surface_point(road, wisp * wisp_spacing) + Vector { x: -0.3 * risen, y: 0.1 + 0.8 * risen }
    <path
      class="steam"
      d="M{picture.point(at)} q-12,-14 0,-28 t0,-28"
      opacity={(heat * 2.8 * risen * (1.0 - risen)).to_fixed(2)}
    />
  }
}

pub type Spray = dust | tar

pub data Puff { spray: Spray, position: Vector, velocity: Vector, age: F64 = 0.0 }

pub const puff_life = 0.5

// Dirt raises dust and soft asphalt throws tar, but a hard road gives nothing.
pub fn kicked_up(bike: Bike, road: Road, now: Int) -> Puff? {
  touch = try bike.footing(rear_mount, road, now)
  is_dirt = road.depth_at(touch.station) < full_cover / 2
  if bike.velocity.x > -2.0 or not (is_dirt or cooling.sink_at(road, touch.station, now) > 25) {
    return none
  }

  Puff {
    spray: if is_dirt { :dust } else { :tar },
    position: touch.hub - touch.normal * wheel.radius,
    velocity: Vector { x: bike.velocity.x * 0.45, y: 1.6 + (touch.hub.x * 37.0).sin() },
  }
}

pub view Puffs(puffs: [Puff]) {
  for i, puff in puffs key i {
    at = puff.position + puff.velocity * puff.age
    <circle
      class={puff.spray.name}
      cx={length(at.x)}
      cy={length(0.0 - at.y)}
      r={if puff.spray == :dust { 10.0 + 60.0 * puff.age } else { 5.0 }}
      opacity={(1.0 - puff.age / puff_life).to_fixed(2)}
    />
  }
}
