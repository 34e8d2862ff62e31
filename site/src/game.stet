// The game in progress, and the loop that moves it on.
import storage
import ./bests
import ./demo { Demo }
import ./input { Direction, Holder, is_held }
import ./rules/bike { Controls, Lean }
import ./rules/dare { Dare }
import ./rules/course { Course }
import ./rules/kept_road { KeptRoad }
import ./rules/kind { Kind, other_than }
import ./rules/paver { Move }
import ./rules/plate { Tilt, max_tilt }
import ./rules/run { Run, tick_time }
import ./rules/trail { Trail }
import ./scene/staging { Staging }

// In the phase `ready`, the game waits for the player to set off. In `over`, the result is up.
pub type Phase = ready | playing | over

// A frame that takes longer than this many ms slows the game down, and doesn't skip any of it.
const longest_frame = 100.0

// The picture plays on for this long after a ride ends.
const wind_down = 1500ms

pub var phase = Phase.playing
pub var is_paused = false
var demo = Demo(:creek)
pub var run = @demo.opening(:creek)
pub var tilt: Tilt = 0
pub var staging = Staging.of(@run)
pub var trail = Trail.of(@run)

// The title is up for just as long as the run is the foreman's.
pub live is_at_title = @run.origin == :foreman

var prefers_stillness = Window.matches_media("(prefers-reduced-motion: reduce)")

// Another tab can change this at any time, so a run takes its kind from here only as it's opened.
live choice = storage.slot("kind", Kind.race)

// The kind that's being played, or will be once a course is chosen.
pub live kind = if @is_at_title { @choice.value } else { @run.kind() }

pub live is_paving = @run.ride is none

live is_playing_alone = @run.origin is :own | :borrowed

live has_ended = @run.outcome() is not none

live is_under_way = @run.has_set_off() and not @has_ended

pub live can_switch_kind = @is_at_title or (@is_playing_alone and not @is_under_way)

// The last road that the player paved or changed, and then threw away.
live thrown_away = storage.slot<KeptRoad?>("road", none)

// The same road, unless the player is on it already.
pub live road_on_offer: KeptRoad? = match @thrown_away.value {
  some(road) if not (@is_playing_alone and road.is_road_of(@run)) => road
  else => none
}

live is_moving = @phase == :playing and not @is_paused and not (@is_at_title and @prefers_stillness)

live held_controls = Controls {
  throttle: is_held(:up),
  brake: is_held(:down),
  lean: lean_for(is_held(:left), is_held(:right)),
}

// The bike faces left, so that's the way to lean forward.
table lean_for(left: Bool, right: Bool) -> Lean {
  true  | false => :forward
  false | true  => :back
  _     | _     => :upright
}

pub fn show_title(course: Course) {
  throw_away()
  input.release_pads()
  @demo = Demo(course)
  @run = @demo.opening(course)
  change_scene(:playing)
}

pub fn begin(course: Course) {
  throw_away()
  @run = Run(course)
  @run.choose(@choice.value)
  @tilt = 0
  change_scene(:ready)
}

pub fn accept(dare: Dare) {
  @run = Run.dared(dare.course, dare.moves, dare.time, dare.eggs)
  @tilt = 0
  change_scene(:ready)
}

// The paver goes back to before the latest gap, and waits there with the lever as it was.
pub fn redo() {
  station = @run.checkpoint() else return
  throw_away()
  @run = @run.redone_from(station)
  @tilt = @run.paver.moves.last()?.tilt else 0
  change_scene(:ready)
}

// The remembered road changes places with this one, if this one is worth remembering.
pub fn bring_back() {
  road = copy @road_on_offer else return
  throw_away()
  @run = road.brought_back()
  @run.choose(@choice.value)
  @tilt = @run.paver.moves.last()?.tilt else 0
  change_scene(:ready)
}

// Whatever takes the player off a road calls this first.
fn throw_away() {
  if road_to_keep() is some(road) { @thrown_away.set(road) }
}

fn road_to_keep() -> KeptRoad? {
  // It's never the foreman's road, or a friend's that the player hasn't worked on.
  claim if result is some(road) {
    @run.origin != :foreman
      and (@run.origin is not :dare(_)
        or (@run.redone_at is some(kept) and kept < @run.paver.moves.size))
      and road.is_road_of(@run)
  }

  if @run.has_players_work() { KeptRoad.of(@run) } else { none }
}

pub fn set_off() { @phase = :playing }

pub fn ride_again() {
  if @is_paving { return }
  @run.start_ride()
  change_scene(:playing)
}

pub fn switch_kind() {
  if not @can_switch_kind { return }
  other = other_than(@kind)
  @choice.set(other)
  if @is_at_title { return }
  has_ridden = @run.has_set_off()
  if has_ridden { @run.start_ride() }
  @run.choose(other)
  if has_ridden { change_scene(:playing) } else { @trail.follow(@run) }
}

// How many times the game has gone to another road or ride.
pub var scene_changes = 0

fn change_scene(next: Phase) {
  input.make_stale()
  @scene_changes += 1
  @phase = next
  @is_paused = false
  @staging = Staging.of(@run)
  @trail.follow(@run)
}

pub fn pause() {
  input.release_pads()
  if not @is_at_title and not @has_ended { @is_paused = true }
}

pub fn resume() {
  input.make_stale()
  @is_paused = false
}

task bring_up_the_result {
  run while @has_ended and not @is_at_title

  await sleep(wind_down)
  input.release_pads()
  @phase = :over
}

task send_the_foreman_to_the_next_course {
  run while @has_ended and @is_at_title

  await sleep(wind_down)
  show_title(@run.course.next() else :creek)
}

pub fn set_tilt(notch: Int) { @tilt = notch.clamp(-max_tilt, max_tilt) }

// A key or a pad has gone down.
pub fn press(holder: Holder, direction: Direction) {
  input.press(holder, direction)
  if not @is_paving {
    if @phase == :ready { set_off() }
    return
  }

  match direction {
    :up => move_lever(direction, 1)
    :down => move_lever(direction, -1)
    :left => @tilt = 0
    :right => set_off()
  }
}

// A tap moves the lever by one notch, and a longer press keeps it moving.
action move_lever(direction: Direction, notches: Int) {
  restart if running

  set_tilt(@tilt + notches)
  await sleep(200ms)
  while input.is_held_afresh(direction) and @is_paving and not @is_paused {
    set_tilt(@tilt + notches)
    await sleep(50ms)
  }
}

// What the paver and the bike are told to do, by whoever's run it is.
fn orders() -> (Move, Controls) {
  if @is_at_title { return @demo.orders(@run) }
  (Move { tilt: @tilt, is_hurrying: is_held(:right) }, @held_controls)
}

fn tick() {
  if @run.outcome() is not none { return }
  (move, controls) = orders()
  @tilt = move.tilt
  @run.tick(move, controls)
  @trail.follow(@run)
  if @run.outcome() is some(:home(score)) and @phase == :playing and @run.origin == :own {
    bests.enter(score.kind(), @run.course, score)
  }
}

task play {
  run while @is_moving

  var last_frame = await Window.next_frame(), spare = 0.0
  loop {
    now = await Window.next_frame()
    elapsed = min(now - last_frame, longest_frame)
    last_frame = now
    spare += elapsed
    while spare >= F64(tick_time) {
      spare -= F64(tick_time)
      tick()
    }

    @staging.follow(@run, orders().1, elapsed / 1000.0, spare / 1000.0)
  }
}

// The game doesn't go on behind the player's back, and a key that's let go there is never reported.
task pause_when_left {
  loop {
    await Window.wait_for(["blur", "visibilitychange"])
    input.release_all()
    if @phase == :playing { pause() }
  }
}

// Whether the player has left the page. Back can bring it to life again, just as it was.
var is_closed = false

// A reload throws the road away too, as does closing the page or going to another.
task throw_away_on_closing {
  loop {
    await Window.wait_for(["pagehide"])
    throw_away()
    @is_closed = true
    update_hidden_road()

    await Window.wait_for(["pageshow"])
    @is_closed = false
    update_hidden_road()
  }
}

// A browser that's short of memory drops a hidden page without a word, and reloads it when the
// player comes back. So until then, the tab has a copy of its road.
live hidden_road = storage.slot<KeptRoad?>("hidden-road", none, area: :session, shows_notice: false)

// Even the remembered road needs its copy, since another tab may replace that one. A page is hidden
// as it closes too, but its road has been thrown away once, and mustn't be again at the next load.
fn update_hidden_road() {
  @hidden_road.set(if Window.is_visible() or @is_closed { none } else { road_to_keep() })
}

task keep_a_copy_while_hidden {
  if @hidden_road.value is some(road) { @thrown_away.set(road) }
  loop {
    update_hidden_road()
    await Window.wait_for(["visibilitychange"])
  }
}
