// What a key does. Every press comes through `key_down`, from the page or from a menu.
import widgets/shortcuts
import ./commands { Request }
import ./game
import ./input { Direction, Holder }
import ./steering

var listener = shortcuts.Listener()

// A key that goes down in a menu never reaches the page's own handler, so each menu calls this too.
pub fn key_down(event: KeyEvent, is_in_menu: Bool = false) {
  if event.key == "Escape" { return escape(event, is_in_menu) }

  // These belong to the browser's own shortcuts.
  if event.ctrl or event.meta or event.alt { return }

  match direction_of(event) {
    some(direction) => steer(event, direction, not is_in_menu and not game.is_at_title)
    none => give_command(event)
  }
}

pub fn key_up(event: KeyEvent) { input.release(:key(event.code)) }

// Escape pauses. In a menu the browser takes it to close that, which a held Escape mustn't do.
fn escape(event: KeyEvent, is_in_menu: Bool) {
  if is_in_menu {
    if event.repeat { event.prevent_default() }
  } else if not event.shift {
    event.prevent_default()
    if not event.repeat { game.pause() }
  }
}

// Only a fresh press in play acts at once. Any other just counts as held when the game goes on.
fn steer(event: KeyEvent, direction: Direction, is_in_play: Bool) {
  holder = Holder.key(event.code)
  if is_in_play { event.prevent_default() }
  if is_in_play and not event.repeat {
    steering.press(holder, direction)
  } else {
    input.hold_stale(holder, direction)
  }
}

fn give_command(event: KeyEvent) {
  if event.repeat { return }
  if @listener.press(event, commands.available) is some(request) { commands.carry_out(request) }
}

// A key steers by its place on the keyboard, unless it types a command's letter. The buttons name
// those letters, so the letter wins, even while its command isn't on offer.
fn direction_of(event: KeyEvent) -> Direction? {
  is_command = Request.all.any(request => event.key.equals_no_case_ascii(request.letter))
  if is_command { none } else { direction_at(event.code) }
}

table direction_at(code: Str) -> Direction? {
  "ArrowUp" or "KeyW"    => :up
  "ArrowDown" or "KeyS"  => :down
  "ArrowLeft" or "KeyA"  => :left
  "ArrowRight" or "KeyD" => :right
  else                   => none
}
