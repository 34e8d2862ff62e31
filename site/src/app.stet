// Pave Out, Ride Back. The rules are in rules/, the picture is in scene/, and game.stet joins them.
import ./game
import ./input
import ./panels/dashboard { Dashboard }
import ./panels/deck { Deck }
import ./panels/prompts { Callout, Coach }
import ./scene/scene { Scene }

fn key_down(event: KeyEvent) {
  if event.ctrl or event.meta or event.alt { return }
  direction = input.direction_of(event.code) else return
  event.prevent_default()
  if not event.repeat { game.press(:key(event.code), direction) }
}

view Page() {
  <main
    class="dark course-{game.run.course.name}"
    on.keydown={key_down(event)}
    on.keyup={input.release(:key(event.code))}
  >
    <Scene run={game.run} staging={game.staging} tilt={game.tilt}/>
    <div class="overlay">
      <Dashboard run={game.run}/>
      <Callout/>
      <Coach/>
      <Deck/>
    </div>
  </main>
}
