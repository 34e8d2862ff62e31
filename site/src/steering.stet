// What a direction does as it's pressed, by key or by pad. The game itself reads what's held.
import ./game
import ./input { Direction, Holder }

// A held key or pad waits for the delay after its first notch, so that a tap is only ever one.
const repeat_delay = 200ms
const repeat_interval = 50ms

pub fn press(holder: Holder, direction: Direction) {
  input.hold_afresh(holder, direction)
  if not game.is_paving {
    if game.phase == :ready { game.set_off() }
    return
  }

  match direction {
    :up => move_lever(direction, 1)
    :down => move_lever(direction, -1)
    :left => game.set_tilt(0)
    :right => game.set_off()
  }
}

// A tap moves the lever by one notch, and a longer press keeps it moving.
action move_lever(direction: Direction, notches: Int) {
  restart if running

  game.set_tilt(game.tilt + notches)
  await sleep(repeat_delay)
  while input.is_held_afresh(direction) and game.is_paving and not game.is_paused {
    game.set_tilt(game.tilt + notches)
    await sleep(repeat_interval)
  }
}
