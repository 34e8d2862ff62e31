// The game in progress, and the loop that moves it on.
import storage
import ./bests
import ./demo { Demo }
import ./input
import ./remembered_road
import ./rules/bike { Controls }
import ./rules/course { Course }
import ./rules/dare { Dare }
import ./rules/kind { Kind, other_than }
import ./rules/paver { Move }
import ./rules/plate { Tilt, max_tilt }
import ./rules/run { Run, tick_time }
import ./rules/trail { Trail }
import ./scene/staging { Staging }

// In the phase `ready`, the game waits for the player to set off. In `over`, the result is up.
pub type Phase = ready | playing | over

// A frame that takes longer than this many ms slows the game down, and doesn't skip any of it.
const longest_frame = 100.0

// The picture plays on for this long after a ride ends.
const wind_down = 1500ms

pub var phase = Phase.playing
pub var is_paused = false
var demo = Demo(:creek)
pub var run = @demo.opening(:creek)
pub var tilt: Tilt = 0
pub var staging = Staging.of(@run)
pub var trail = Trail.of(@run)

// The title is up for just as long as the run is the foreman's.
pub live is_at_title = @run.origin == :foreman

var prefers_stillness = Window.matches_media("(prefers-reduced-motion: reduce)")

// Another tab can change this at any time, so a run takes its kind from here only as it's opened.
live choice = storage.slot("kind", Kind.race)

// The kind that's being played, or will be once a course is chosen.
pub live kind = if @is_at_title { @choice.value } else { @run.kind() }

pub live is_paving = @run.ride is none

live has_ended = @run.outcome() is not none

live is_under_way = @run.has_set_off() and not @has_ended

pub live can_switch_kind = @is_at_title or (not @run.is_dare() and not @is_under_way)

pub live road_on_offer = remembered_road.on_offer(@run)

live is_moving = @phase == :playing and not @is_paused and not (@is_at_title and @prefers_stillness)

pub fn show_title(course: Course) {
  remembered_road.throw_away(@run)
  input.release_pads()
  @demo = Demo(course)
  @run = @demo.opening(course)
  change_scene(:playing)
}

pub fn begin(course: Course) { open_as_chosen(Run(course)) }

pub fn accept(dare: Dare) {
  open(Run.dared(dare.course, dare.moves, dare.time, dare.eggs))
}

// The paver goes back to before the latest gap.
pub fn redo() {
  if @run.checkpoint() is some(station) { open(@run.redone_from(station)) }
}

// The remembered road changes places with this one, if this one is worth remembering.
pub fn bring_back() {
  if @road_on_offer is some(road) { open_as_chosen(road.brought_back()) }
}

// Every road that the player takes up comes through here, and waits for them to set off. The lever
// is as it last paved, except on a friend's road as it came, where it's level.
fn open(take next: Run) {
  remembered_road.throw_away(@run)
  is_as_it_came = next.is_dare() and not next.is_redone()
  @tilt = if is_as_it_came { 0 } else { next.paver.moves.last()?.tilt else 0 }
  @run = next
  change_scene(:ready)
}

// The same, in the kind of ride that the player has chosen.
fn open_as_chosen(take next: Run) {
  proved require not next.has_set_off()

  next.choose(@choice.value)
  open(next)
}

pub fn set_off() { @phase = :playing }

pub fn ride_again() {
  if @is_paving { return }
  @run.start_ride()
  change_scene(:playing)
}

pub fn switch_kind() {
  if not @can_switch_kind { return }
  other = other_than(@kind)
  @choice.set(other)
  if @is_at_title { return }
  has_ridden = @run.has_set_off()
  if has_ridden { @run.start_ride() }
  @run.choose(other)
  if has_ridden { change_scene(:playing) } else { @trail.follow(@run) }
}

// How many times the game has gone to another road or ride.
pub var scene_changes = 0

fn change_scene(next: Phase) {
  input.make_stale()
  @scene_changes += 1
  @phase = next
  @is_paused = false
  @staging = Staging.of(@run)
  @trail.follow(@run)
}

pub fn pause() {
  input.release_pads()
  if not @is_at_title and not @has_ended { @is_paused = true }
}

pub fn resume() {
  input.make_stale()
  @is_paused = false
}

task bring_up_the_result {
  run while @has_ended and not @is_at_title

  await sleep(wind_down)
  input.release_pads()
  @phase = :over
}

task send_the_foreman_to_the_next_course {
  run while @has_ended and @is_at_title

  await sleep(wind_down)
  show_title(@run.course.next() else :creek)
}

pub fn set_tilt(notch: Int) { @tilt = notch.clamp(-max_tilt, max_tilt) }

// What the paver and the bike are told to do, by whoever's run it is.
fn orders() -> (Move, Controls) {
  if @is_at_title { return @demo.orders(@run) }
  (Move { tilt: @tilt, is_hurrying: input.is_held(:right) }, input.bike_controls)
}

fn tick() {
  if @run.outcome() is not none { return }
  (move, controls) = orders()
  @tilt = move.tilt
  @run.tick(move, controls)
  @trail.follow(@run)
  if @run.outcome() is some(:home(score)) and @phase == :playing and @run.origin == :own {
    bests.enter(score.kind(), @run.course, score)
  }
}

task play {
  run while @is_moving

  var last_frame = await Window.next_frame(), spare = 0.0
  loop {
    now = await Window.next_frame()
    elapsed = min(now - last_frame, longest_frame)
    last_frame = now
    spare += elapsed
    while spare >= F64(tick_time) {
      spare -= F64(tick_time)
      tick()
    }

    @staging.follow(@run, orders().1, elapsed / 1000.0, spare / 1000.0)
  }
}
