// Pave Out, Ride Back. The rules are in rules/, the picture is in scene/, and game.stet joins them.
import icons { Icon }
import notices
import widgets/toasts { ToastList }
import ./bests
import ./commands
import ./game
import ./keyboard
import ./leaving
import ./links
import ./panels/dashboard { Dashboard }
import ./panels/deck { Deck }
import ./panels/menus { PauseMenu, Result }
import ./panels/prompts { Callout, Coach }
import ./panels/title { Title }
import ./remembered_road
import ./rules/kept_road { KeptRoad }
import ./rules/records { Records }
import ./scene/scene { Scene }
import ./sound

// A score is entered only for a ride that has just got home, under its own kind and course, and
// never for the foreman's ride or on a road that began as a friend's.
claim before bests.enter(kind, course, score) {
  kind == game.run.kind()
    and (kind == :race) == (score.eggs is none)
    and course == game.run.course
    and game.run.outcome() == :home(score)
    and game.phase == :playing
    and game.run.origin == :own
}

// Nothing gets round that claim by entering a score some other way.
claim never uses Records.enter except [bests.enter]

// Only the road that's being played is ever saved.
claim before remembered_road.throw_away(run) { identical(run, game.run) }
claim before remembered_road.keep_hidden_copy(run) { identical(run, game.run) }

// Nothing else puts a road in its saved form, so nothing gets round those claims or
// `road_to_keep`'s.
claim never uses KeptRoad.of except [remembered_road.road_to_keep]

claim never uses remembered_road.road_to_keep except [
  remembered_road.throw_away,
  remembered_road.keep_hidden_copy,
]

task pause_when_unattended { await leaving.pause_when_unattended() }
task throw_away_on_closing { await leaving.throw_away_on_closing() }
task keep_a_copy_while_hidden { await leaving.keep_a_copy_while_hidden() }
task follow_link { await links.follow() }

view Page() {
  <main
    class="dark course-{game.run.course.name}"
    on.keydown={
      sound.wake()
      keyboard.key_down(event)
    }
    on.keyup={keyboard.key_up(event)}
    on.pointerup={sound.wake()}
  >
    <Scene run={game.run} staging={game.staging} tilt={game.tilt} splats={game.trail.splats}/>
    <div class="overlay">
      if game.is_at_title { <Title/> } else { <Instruments/> }
    </div>
    if game.is_paused { <PauseMenu/> }
    if game.phase == :over and game.run.outcome() is some(outcome) { <Result outcome={outcome}/> }
    <ToastList class="light" class.below-notice={not notices.all.is_empty()}/>
  </main>
}

view Instruments() {
  <Dashboard run={game.run} splats={game.trail.splats}>
    <button class="ghost icon" aria-label="Pause" on.click={game.pause()}>
      <Icon name={icons.pause}/>
    </button>
    <button
      class="ghost icon"
      aria-label="Sound"
      aria-pressed={sound.is_on}
      on.click={sound.toggle()}
    >
      <Icon name={if sound.is_on { icons.volume_2 } else { icons.volume_x }}/>
    </button>
  </Dashboard>
  <Callout/>
  if game.run.outcome() is none { <Coach/> }
  <Deck/>
}
