// What the player can ask for, other than by steering. Keys, buttons and the help all come from
// here.
import widgets/shortcuts { Command }
import ./game
import ./rules/course { Course }
import ./rules/kind { other_than }
import ./sound

pub table Request | letter: Str {
  pause           | "p"
  ride_again      | "r"
  redo            | "g"
  bring_back      | "u"
  switch_kind     | "e"
  pave_again      | "n"
  courses         | "c"
  sound           | "m"
}

pub live available = available_now()

fn command(id: Request, label: Str) -> Command<Request> { Command { id, label, keys: id.letter } }

fn available_now() -> List<Command<Request>> {
  var list = List<Command<Request>>()
  if game.road_on_offer is some(road) {
    list.push(command(:bring_back, bring_back_label(road.course)))
  }

  if game.can_switch_kind {
    list.push(command(:switch_kind, "Switch to {other_than(game.kind).title}"))
  }

  if game.is_at_title { return list }
  if game.run.outcome() is none { list.push(command(:pause, "Pause or go on")) }
  if not game.is_paving { list.push(command(:ride_again, "Ride again")) }
  if game.run.checkpoint() is not none {
    label = if game.run.is_just_redone() { "Redo the gap before" } else { "Redo this gap" }
    list.push(command(:redo, label))
  }

  label = if game.run.is_dare() { "Pave your own" } else { "Pave again" }
  list.push(command(:pave_again, label))
  list.push(command(:courses, "All courses"))
  list.push(command(:sound, if sound.is_on { "Sound off" } else { "Sound on" }))
  list
}

// No course has been chosen at the title, whichever one is playing behind it.
fn bring_back_label(course: Course) -> Text {
  is_present = not game.is_at_title and course == game.run.course
  if is_present { "Bring back my road" } else { "Bring back my road on {course.title}" }
}

pub fn carry_out(request: Request) {
  match request {
    :pause => if game.is_paused { game.resume() } else { game.pause() }
    :ride_again => game.ride_again()
    :redo => game.redo()
    :bring_back => game.bring_back()
    :switch_kind => game.switch_kind()
    :courses => game.show_title(game.run.course)
    :sound => sound.toggle()
    :pave_again => game.begin(game.run.course)
  }
}
