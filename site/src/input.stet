// Which of the four directions the player is holding, by key or by the pads on the screen.
import ./commands { Request }

pub type Direction = up | down | left | right

// A key steers by its place on the keyboard, unless it types a command's letter. The buttons name
// those letters, so the letter wins, even while its command isn't on offer.
pub fn direction_of(event: KeyEvent) -> Direction? {
  is_command = Request.all.any(request => event.key.equals_no_case_ascii(request.letter))
  if is_command { none } else { direction_at(event.code) }
}

table direction_at(code: Str) -> Direction? {
  "ArrowUp" or "KeyW"    => :up
  "ArrowDown" or "KeyS"  => :down
  "ArrowLeft" or "KeyA"  => :left
  "ArrowRight" or "KeyD" => :right
  else                   => none
}

// Each key or finger is kept apart, so that lifting one doesn't let go of what another still holds.
pub type Holder = key(code: Text) | pointer(id: Int)

// A grip is fresh if it began in play, and nothing has interrupted the game since.
data Grip { direction: Direction, is_fresh: Bool }

var held = Map<Holder, Grip>()

pub fn is_held(direction: Direction) -> Bool { @held.any((_, grip) => grip.direction == direction) }

pub fn is_held_afresh(direction: Direction) -> Bool {
  @held.any((_, grip) => grip.direction == direction and grip.is_fresh)
}

pub fn press(holder: Holder, direction: Direction) {
  @held[holder] = Grip { direction, is_fresh: true }
}

pub fn make_stale() {
  for _, edit grip in @held { grip.is_fresh = false }
}

// Every screen calls this, so that a key that goes down in a menu is held when the game goes on.
pub fn notice(event: KeyEvent) {
  if event.ctrl or event.meta or event.alt { return }
  direction = direction_of(event) else return
  holder = Holder.key(event.code)
  if not @held.has(holder) { @held[holder] = Grip { direction, is_fresh: false } }
}

pub fn release(holder: Holder) { _ = @held.swap_remove(holder) }

// A menu covers the pads and the title removes them, so they wouldn't hear a finger lift.
pub fn release_pads() { @held.retain((holder, _) => holder is :key(_)) }

pub fn release_all() { @held = Map() }
