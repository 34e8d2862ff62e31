// One trip out and back, from the paver setting off to the bike getting home or crashing.
import ./bike { Bike, Controls, Crash }
import ./cooling
import ./course { Course }
import ./crate { Crate, Eggs }
import ./kind { Kind }
import ./origin { Origin }
import ./paver { Move, Paver }
import ./road { Road }
import ./score { Score }
import ./units { station_before, stations_per_yard }

// A run moves on by this many milliseconds at a time, whatever the screen's frame rate is.
pub const tick_time = 5

// The time from the paver finishing to the ride's clock starting.
const turnaround = 2400

// The bike starts this many yards from the far end.
const start_margin = 2.0

// Paving can be taken up again from this many yards before a gap.
const checkpoint_lead = 16

pub type Outcome = home(Score) | crashed(Crash)

// The rider holds the bike on the start line until the throttle is first opened.
pub data Ride { bike: Bike, has_set_off: Bool = false, outcome: Outcome? = none }

pub type Run {
  pub readonly course: Course,
  pub readonly paver: Paver,
  pub readonly now: Int,
  pub readonly origin: Origin,

  // How many stations the latest redo kept. It's none until the road that was opened is redone.
  pub readonly redone_at: Size?,

  // This is none while the paver is still at work.
  pub readonly ride: Ride?,

  // This is none in a race.
  pub readonly crate: Crate?,
}
  // However a run began, its asphalt adds up to its own course's load, on that course's ground.
  claim @paver.road.patches.sum(patch => patch.depth) + @paver.road.hopper == @course.tons * 2000
  claim @paver.road.ground == @course.bare_road().ground
  // Nobody rides until the whole road is laid.
  claim @ride is none or @paver.road.is_complete()
  // Nobody has a score without having ridden all the way to the flag.
  claim if @ride is some(ride) and ride.outcome is some(:home(score)) {
    ride.bike.position.x <= 0.0 and score.leftover == @paver.road.hopper
  }
  // Every ride leaves the line with a full crate, if any, and is scored by what's left in it.
  claim if @crate is some(crate) and not @has_set_off() { identical(crate, Crate()) }
  claim if @outcome() is some(:home(score)) { score.eggs == @crate?.whole }
  claim if @has_set_off() { @ride_time() > 0 } else { @outcome() is none }
  // No wheel meets asphalt whose cooling has yet to begin.
  claim @ride is none or @paver.clock <= @now
  claim @ride is none or every patch in @paver.road.patches { patch.laid_at <= @now }

// A race in which the paver has already made `moves`.
pub fn Run.new(course: Course, moves: [Move] = [], origin: Origin = :own) -> Run {
  claim result.course == course and result.ride is none and result.now == result.paver.clock
  claim result.paver.moves == moves[..min(moves.size, course.stations())]
  claim result.origin == origin and result.redone_at is none

  var paver = Paver(course.bare_road())
  paver.follow(moves)
  Run { course, now: paver.clock, paver, origin, redone_at: none, ride: none, crate: none }
}

// A run that's taken up again after `moves`. If they finish the road, the bike is on the line.
// Otherwise the plate is `to_go` ms short of the last station that they lay.
pub fn Run.resumed(course: Course, moves: [Move], to_go: Size, origin: Origin) -> Run {
  var run = Run(course, moves, origin: origin)
  if run.paver.road.is_complete() { run.start_ride() } else { run.now -= to_go }
  run
}

// A friend's whole road, with the bike on the line. They rode it home in `time`, with `eggs`.
pub fn Run.dared(course: Course, moves: [Move], time: Size, eggs: Eggs?) -> Run {
  require moves.size == course.stations()
  claim result.course == course and result.paver.moves == moves and is_on_the_line(result)
  claim result.origin == :dare(Score { time, leftover: result.paver.road.hopper, eggs })
  claim (result.kind() == :race) == (eggs is none)

  var run = Run(course, moves)
  theirs = Score { time, leftover: run.paver.road.hopper, eggs }
  run.origin = :dare(theirs)
  run.choose(theirs.kind())
  run.start_ride()
  run
}

pub fn Run.is_dare(self) -> Bool { @origin is :dare(_) }

pub fn Run.is_redone(self) -> Bool { @redone_at is not none }

// Whether the paver still stands where a redo has left it.
pub fn Run.is_just_redone(self) -> Bool { @redone_at == @paver.moves.size }

// Whether throwing this road away would lose paving that the player has done. What a redo has left
// doesn't count until the paver moves on, and a friend's road as it came never does.
pub fn Run.has_players_work(self) -> Bool {
  match @origin {
    :foreman => false
    :dare(_) if not @is_redone() => false
    else => @paver.moves.size > (@redone_at else 0)
  }
}

// A link holds only the course and the moves, and those give the same road, just as hot.
pub proof fn moves_lay_the_same_road(run: Run) {
  claim if Run(run.course, run.paver.moves) returns again { again.paver == run.paver }
}

// The time on the ride's clock. It's negative during the countdown.
pub fn Run.ride_time(self) -> Int {
  claim result == @now - @paver.clock - 2400

  @now - @paver.clock - turnaround
}

// This counts 3, 2 and 1 through the turnaround, and is 0 before and after.
pub fn Run.countdown(self) -> Int {
  if @ride is none { 0 } else { max(-@ride_time(), 0).ceil_div(turnaround / 3) }
}

pub fn Run.outcome(self) -> Outcome? { (try @ride).outcome }

pub fn Run.has_set_off(self) -> Bool { @ride is some(ride) and ride.has_set_off }

pub fn Run.kind(self) -> Kind {
  if @crate is none { :race } else { :egg_run }
}

// A ride is of one kind from the line to the flag, so that's chosen before the bike leaves.
pub fn Run.choose(edit self, kind: Kind) {
  proved require not @has_set_off()
  claim @kind() == kind
  claim @course == old @course and identical(@paver, old @paver)
  claim @now == old @now and identical(@ride, old @ride) and @origin == old @origin

  @crate = if kind == :egg_run { Crate() } else { none }
}

// `move` is for the paver and `controls` is for the bike, and only one of them is heeded.
pub fn Run.tick(edit self, move: Move, controls: Controls) {
  // Once the road is laid, nothing changes it.
  claim if old @paver.road.is_complete() { identical(@paver, old @paver) }

  // No amount of paving makes a friend's road the player's own, or changes the score to beat.
  claim @origin == old @origin

  // The clock, and so the cooling, stops only when the run is over.
  claim if old @outcome() is none {
    @now == old @now + tick_time
  } else {
    identical(self, old self)
  }

  // The paver sets out for each station as soon as it has reached the one before.
  claim if old @ride is none and not old @paver.road.is_complete() and @now >= old @paver.clock {
    @paver.moves == old @paver.moves + [move]
  } else {
    identical(@paver, old @paver)
  }

  // Every wheel, moving or parked, is borne by this run's road as it is at this moment.
  claim before cooling.bearing_at(road, _, time) {
    identical(road, old @paver.road) and time == old @now + 5
  }

  claim before cooling.sink(_, time) { time == old @now + 5 }

  // Once the ride's clock runs and the rider has set off, the bike moves by one tick's worth. The
  // ride ends when it crashes or its center reaches the flag, and never otherwise.
  claim if old @ride is some(earlier) and earlier.outcome is none {
    if @ride_time() > 0 and (earlier.has_set_off or controls.throttle) {
      @ride is some(later) and has_moved_on(earlier.bike, later, controls, @paver.road, @now)
    } else {
      is_on_the_line(self)
    }
  }

  // The bike is brought to the line as soon as the plate has reached the last station.
  claim if old @ride is none {
    if old @paver.road.is_complete() and @now >= @paver.clock {
      is_on_the_line(self)
    } else {
      @ride is none
    }
  }

  // A score is made from this ride's clock and this road's hopper.
  claim if old @outcome() is none and @outcome() is some(:home(score)) {
    score.time == @ride_time() and score.leftover == @paver.road.hopper
  }

  // A ride keeps its kind, can't get back to the line to change it, and mends no egg.
  claim @kind() == old @kind() and (@has_set_off() or not old @has_set_off())
  claim (@crate?.whole else 0) <= (old @crate?.whole else 0)

  // The crate bears the jolt of every step that the bike takes, and no other.
  claim if old @crate is some(earlier) and @crate is some(later) {
    if old @outcome() is none and @has_set_off() and @outcome() is not some(:crashed(_)) {
      old @ride is some(from)
        and @ride is some(to)
        and has_borne(earlier, later, from.bike, to.bike)
    } else {
      identical(later, earlier)
    }
  }

  if @outcome() is not none { return }
  @now += tick_time
  ride = @ride else {
    @pave(move)
    return
  }

  if @ride_time() > 0 and (ride.has_set_off or controls.throttle) {
    @steer(controls)
  } else {
    @ride = start_line(@course, @paver.road, @now)
  }
}

spec fn is_on_the_line(run: Run) -> Bool {
  bike = Bike.parked(run.paver.road, F64(run.course.yards) - 2.0, run.now)
  identical(run.ride, some(Ride { bike, has_set_off: false, outcome: none }))
}

spec fn has_moved_on(from: Bike, ride: Ride, controls: Controls, road: Road, now: Int) -> Bool {
  var bike = from
  crash = bike.advance(controls, road, now, 0.005)
  ends_rightly = match crash {
    some(cause) => ride.outcome == :crashed(cause)
    none if bike.position.x <= 0.0 => ride.outcome is some(:home(_))
    none => ride.outcome is none
  }

  identical(ride.bike, bike) and ride.has_set_off and ends_rightly
}

spec fn has_borne(earlier: Crate, later: Crate, from: Bike, to: Bike) -> Bool {
  var crate = earlier
  crate.bear(to.jolt_since(from, 0.005), from.position.x, 5)
  identical(later, crate)
}

// Two runs that differ only in their eggs still do after a tick with the same controls, and so
// after any number of ticks.
pub proof fn eggs_never_change_the_ride(one: Run, other: Run, move: Move, controls: Controls) {
  require is_alike_but_for_eggs(one, other)
  claim if ticked(one, move, controls) returns a and ticked(other, move, controls) returns b {
    is_alike_but_for_eggs(a, b)
  }
}

fn ticked(run: Run, move: Move, controls: Controls) -> Run {
  var later = run
  later.tick(move, controls)
  later
}

spec fn is_alike_but_for_eggs(one: Run, other: Run) -> Bool {
  one.course == other.course
    and identical(one.paver, other.paver)
    and one.now == other.now
    and identical(one.ride?.bike, other.ride?.bike)
    and one.has_set_off() == other.has_set_off()
    and match (one.outcome(), other.outcome()) {
      (some(:home(a)), some(:home(b))) => a.time == b.time and a.leftover == b.leftover
      (a, b) => a == b
    }
}

fn Run.pave(edit self, move: Move) {
  proved require @ride is none

  if @now < @paver.clock { return }
  if @paver.road.is_complete() {
    @ride = start_line(@course, @paver.road, @now)
  } else {
    @paver.advance(move)
  }
}

fn Run.steer(edit self, controls: Controls) {
  proved require @outcome() is none and @ride_time() > 0

  (time, seconds) = (@ride_time(), F64(tick_time) / 1000.0)
  edit ride = @ride else return
  ride.has_set_off = true
  earlier = copy ride.bike
  if ride.bike.advance(controls, @paver.road, @now, seconds) is some(crash) {
    ride.outcome = :crashed(crash)
    return
  }

  if edit @crate is some(crate) {
    crate.bear(ride.bike.jolt_since(earlier, seconds), earlier.position.x, tick_time)
  }

  if ride.bike.position.x <= 0.0 {
    ride.outcome = :home(Score { time, leftover: @paver.road.hopper, eggs: @crate?.whole })
  }
}

// Puts the bike on the start line, with a full crate if it has one. The clock goes back to when the
// paver finished, so that a second try finds the road just as hot as the first did.
pub fn Run.start_ride(edit self) {
  require @paver.road.is_complete()
  claim identical(@paver, old @paver) and @now == @paver.clock
  claim is_on_the_line(self) and @kind() == old @kind() and @origin == old @origin
  claim before cooling.bearing_at(road, _, time) {
    identical(road, old @paver.road) and time == old @paver.clock
  }

  @now = @paver.clock
  @ride = start_line(@course, @paver.road, @now)
  if @crate is not none { @crate = Crate() }
}

fn start_line(course: Course, road: Road, now: Int) -> Ride {
  Ride { bike: Bike.parked(road, F64(course.yards) - start_margin, now) }
}

// The latest station that it would help to pave again from, if there is one but the start. Once
// the bike is home, the only trouble left to mend is the biggest splat.
pub fn Run.checkpoint(self) -> Size? {
  trouble = match @ride {
    none => @paver.road.patches.size - 1
    some(ride) => {
      is_home = ride.outcome is some(:home(_))
      x = if is_home { (try (try @crate).worst_splat()).x } else { ride.bike.position.x }

      // A bad landing can end in a crash, or break eggs, well past the gap.
      station_before(x + 10.0)
    }
  }

  stations =
    @course.gaps().filter_map(gap => Size.of((gap.near - checkpoint_lead) * stations_per_yard))
  stations.last_where(station => station <= trouble)
}

// The run as it was when the paver had laid this many stations, with the rest back in the hopper.
pub fn Run.redone_from(self, stations: Size) -> Run {
  spec kept = min(stations, @paver.moves.size)
  claim result.course == @course and result.ride is none and result.now == result.paver.clock
  claim result.kind() == @kind() and result.paver.moves == @paver.moves[..kept]
  claim result.paver.road.patches == @paver.road.patches[..kept]
  claim result.origin == @origin and result.redone_at == kept
  claim result.paver.road.hopper
    == @paver.road.hopper + @paver.road.patches[kept..].sum(patch => patch.depth)

  var run = Run(@course, @paver.moves[..min(stations, @paver.moves.size)], origin: @origin)
  run.redone_at = run.paver.moves.size
  run.choose(@kind())
  run
}

// Up to the earliest place that a redo has gone back to, a changed road is exactly the friend's. If
// it is for `shared` stations, it still is after any tick, and after a redo as far as that keeps.
pub proof fn stays_the_friends_road(
  run: Run,
  theirs: Run,
  shared: Size,
  stations: Size,
  move: Move,
  controls: Controls,
) {
  require begins_alike(run, theirs, shared)
  claim if ticked(run, move, controls) returns later { begins_alike(later, theirs, shared) }
  claim if run.redone_from(stations) returns redone {
    begins_alike(redone, theirs, min(shared, stations))
  }
}

spec fn begins_alike(one: Run, other: Run, stations: Int) -> Bool {
  one.course == other.course
    and 0 <= stations <= min(one.paver.moves.size, other.paver.moves.size)
    and every i in 0..stations {
      one.paver.moves[i] == other.paver.moves[i]
        and one.paver.road.patches[i] == other.paver.road.patches[i]
    }
}
