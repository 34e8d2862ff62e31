// What the player can ask for, other than by steering. Keys, buttons and the help all come from
// here.
import widgets/shortcuts { Command }
import ./game

pub type Request = pause | ride_again | pave_again

pub live available = available_now()

var listener = shortcuts.Listener()

fn available_now() -> List<Command<Request>> {
  var list = List<Command<Request>>()
  if game.run.outcome() is none {
    list.push(Command { id: :pause, label: "Pause or go on", keys: "p" })
  }

  if not game.is_paving {
    list.push(Command { id: :ride_again, label: "Ride again", keys: "r" })
  }

  list.push(Command { id: :pave_again, label: "Pave again", keys: "n" })
  list
}

pub fn carry_out(request: Request) {
  match request {
    :pause => if game.is_paused { game.resume() } else { game.pause() }
    :ride_again => game.ride_again()
    :pave_again => game.begin(game.run.course)
  }
}

pub fn hear(event: KeyEvent) {
  if event.repeat { return }
  if @listener.press(event, @available) is some(request) { carry_out(request) }
}
