// Which of the four directions the player is holding, by key or by the pads on the screen.
import ./rules/bike { Controls, Lean }

pub type Direction = up | down | left | right

// Each key or finger is kept apart, so that lifting one doesn't let go of what another still holds.
pub type Holder = key(code: Text) | pointer(id: Int)

// A grip is fresh if it began in play, and nothing has interrupted the game since.
data Grip { direction: Direction, is_fresh: Bool }

var held = Map<Holder, Grip>()

pub fn is_held(direction: Direction) -> Bool { @held.any((_, grip) => grip.direction == direction) }

pub fn is_held_afresh(direction: Direction) -> Bool {
  @held.any((_, grip) => grip.direction == direction and grip.is_fresh)
}

pub live bike_controls = Controls {
  throttle: is_held(:up),
  brake: is_held(:down),
  lean: lean_for(is_held(:left), is_held(:right)),
}

// The bike faces left, so that's the way to lean forward.
table lean_for(left: Bool, right: Bool) -> Lean {
  true  | false => :forward
  false | true  => :back
  _     | _     => :upright
}

pub fn hold_afresh(holder: Holder, direction: Direction) {
  @held[holder] = Grip { direction, is_fresh: true }
}

// A grip that is there already stays as it is, so that a key's repeats don't make it stale.
pub fn hold_stale(holder: Holder, direction: Direction) {
  if not @held.has(holder) { @held[holder] = Grip { direction, is_fresh: false } }
}

pub fn make_stale() {
  for _, edit grip in @held { grip.is_fresh = false }
}

pub fn release(holder: Holder) { _ = @held.swap_remove(holder) }

// A menu covers the pads and the title removes them, so they wouldn't hear a finger lift.
pub fn release_pads() { @held.retain((holder, _) => holder is :key(_)) }

pub fn release_all() { @held = Map() }
