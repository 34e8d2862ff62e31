import ./foreman
import ./plate { Tilt }

const throttle = Controls { throttle: true }

fn play(edit run: Run, ms: Int, move: Move = Move {}, controls: Controls = Controls {}) {
  for _ in 0..ms / tick_time { run.tick(move, controls) }
}

// Dry Creek, paved level but for a climb from station `up` to `down`, and then a descent.
fn humped_creek(up: Int = 122, down: Int = 133, descent: Int = -5) -> Run {
  tilts = List.filled_by(241, i => if up <= i < down {
    8
  } else if down <= i < down + 16 {
    descent
  } else {
    0
  })

  var run = Run(:creek, tilts.map(tilt => Move { tilt: Tilt.of(tilt) else panic("too steep") }))
  run.start_ride()
  run
}

test "the paver lays a station every 110 ms, and the ride begins when it has laid the last" {
  var run = Run(:creek)
  play(edit run, 1090)
  expect run.paver.road.patches.size == 10 and run.ride is none

  // There are 228 solid stations, and 13 in the gap.
  play(edit run, 228 * 110 + 13 * 200 - 1095)
  expect run.paver.road.is_complete() and run.ride is none
  play(edit run, 5)
  expect run.ride is not none and run.ride_time() == -2400
}

test "the throttle does nothing during the countdown" {
  var run = humped_creek()
  play(edit run, 2400, controls: throttle)
  expect run.ride?.bike.velocity.x == 0.0
  play(edit run, 100, controls: throttle)
  expect (run.ride?.bike.velocity.x else 0.0) < -0.3
}

test "a level road ends in the gap" {
  var run = Run(:creek, List.filled(241, Move {}))
  play(edit run, 20_000, controls: throttle)
  expect run.outcome() is some(:crashed(_))
}

test "a hump at the gap gets the bike home, and a second try goes just as the first did" {
  var run = humped_creek()
  play(edit run, 20_000, controls: throttle)
  some(:home(score)) = run.outcome() else panic("the bike didn't get home")
  expect 6000 < score.time < 10_000 and score.leftover == 90_000 - run.paver.road.laid()

  run.start_ride()
  expect run.outcome() is none
  play(edit run, 20_000, controls: throttle)
  expect run.outcome() == :home(score)
}

test "the ride ends in the tick that takes the bike's center to the flag" {
  var run = humped_creek(), before = 118.0
  while run.outcome() is none and run.ride_time() < 20_000 {
    before = run.ride?.bike.position.x else panic("the ride has gone")
    run.tick(Move {}, throttle)
  }

  expect run.outcome() is some(:home(_))
  expect before > 0.0 and (run.ride?.bike.position.x else 1.0) <= 0.0
}

test "a bike that waits stays on the line, and then finds the road cooler and faster" {
  var hasty = humped_creek(), patient = humped_creek()
  play(edit hasty, 2400 + 2000, controls: throttle)
  play(edit patient, 2400 + 24_000)
  expect (patient.ride?.bike.position.x else 0.0).is_near(118.0, 0.01)
  play(edit patient, 2000, controls: throttle)
  expect (patient.ride?.bike.velocity.x else 0.0) < (hasty.ride?.bike.velocity.x else 0.0) - 1.0
}

test "any road can be ridden any way, and the bike stays in the world" (
  course: Course,
  moves: List<Move>,
  steps: List<Controls>,
) {
  var run = Run(course, moves.flat_map(move => List.filled(12, move)) + List.filled(441, Move {}))
  run.start_ride()
  play(edit run, turnaround)
  for controls in steps[..min(steps.size, 12)] {
    play(edit run, 600, controls: controls)
    ride = run.ride else panic("the ride has gone")
    expect ride.bike.velocity.length() < 40.0 and -7.0 < ride.bike.position.y < 30.0
  }
}

// The model keeps its own clock, which starts when the last of Dry Creek's 241 stations is laid.
test "from the start line to the end, the bike moves by the time since the road was laid" {
  delay = each(0, 3000, 20_000)
  var run = humped_creek()
  road = copy run.paver.road
  var now = 228 * 110 + 13 * 200 + 2400 + delay
  play(edit run, 2400 + delay)
  var bike = Bike.parked(road, 118.0, now), ticks = 0
  while run.outcome() is none and ticks < 4000 {
    expect run.ride?.bike == bike
    controls = Controls { throttle: ticks % 200 < 190 }
    run.tick(Move {}, controls)
    now += 5
    ticks += 1
    _ = bike.advance(controls, road, now, 0.005)
  }

  expect run.outcome() == :home(Score { time: delay + ticks * 5, leftover: road.hopper })
}

test "a redone run is just as it was at the time" (moves: List<Move>, later: List<Move>) {
  expect Run(:mesa, moves + later).redone_from(moves.size)
    == Run { ..Run(:mesa, moves), redone_at: min(moves.size, 361) }
}

test "a redo puts back in the hopper just the asphalt that it takes up, however often it's done" {
  (course, load) = each((Course.creek, 90_000), (Course.potholes, 120_000), (Course.leap, 140_000))
  var run = Run(course, List.filled(200, Move { tilt: 1, is_hurrying: true }))
  for stations in [500, 150, 64, 0] {
    kept = run.paver.road.patches[..min(stations, run.paver.road.patches.size)].map(it => it)
    run = run.redone_from(stations)
    expect run.paver.road.patches == kept
    expect run.paver.road.hopper == load - kept.sum(patch => patch.depth)
    play(edit run, 1000, move: Move { tilt: -2 })
  }
}

test "a road has the player's work once the paver moves, from the start or from a redo" {
  var run = Run(:creek)
  expect not run.has_players_work() and not run.is_just_redone()
  play(edit run, 1000)
  expect run.has_players_work() and not run.is_redone()
  run = run.redone_from(4)
  expect not run.has_players_work() and run.is_just_redone()
  play(edit run, 5)
  expect run.has_players_work() and run.is_redone() and not run.is_just_redone()
}

test "a friend's road has none of the player's work until it's been redone and paved on" {
  var run = Run.dared(:creek, List.filled(241, Move {}), 9000, none)
  play(edit run, 4000, controls: throttle)
  expect not run.has_players_work()
  run = run.redone_from(94)
  expect not run.has_players_work()
  play(edit run, 5)
  expect run.has_players_work() and run.is_dare()
}

expect not Run(:creek, [Move {}], origin: :foreman).has_players_work()

test "the checkpoint is 16 yards before the last gap that the paver came near" {
  checkpoints =
    [0, 64, 65, 184, 185, 321].map(n => Run(:potholes, List.filled(n, Move {})).checkpoint())
  expect checkpoints == [none, none, 64, 64, 184, 184]
}

test "after a crash, the checkpoint is before the gap that caused it" {
  var run = Run(:potholes, List.filled(321, Move {}))
  play(edit run, 20_000, controls: throttle)
  expect run.checkpoint() == 184
}

test "Dry Creek forgives a beginner who tilts early or late, and never leans" {
  var run = humped_creek(up: each(124, 127), down: each(133, 140, 146), descent: each(-4, -8))
  play(edit run, 20_000, controls: throttle)
  expect run.outcome() is some(:home(_))
}

fn egg_run(course: Course, moves: [Move]) -> Run {
  var run = Run(course, moves)
  run.choose(:egg_run)
  run.start_ride()
  run
}

// This is the road in the creek link.
fn hot_creek() -> Run {
  egg_run(:creek, humped_creek().paver.moves.map(move => Move { ..move, is_hurrying: true }))
}

fn foremans_road(course: Course) -> Run {
  egg_run(course, foreman.moves(course.bare_road(), course.gaps()))
}

// A knock's peak in g, to one decimal place, where it began, in yards, and the eggs that it broke.
data Knock { peak: Text, at: Int, eggs: Int }

// Rides to the end on the throttle, except for holding `other` from `from` to `to` ms.
fn carry(edit run: Run, other: Controls = throttle, from: Int = 0, to: Int = 0) -> List<Knock> {
  var peaks = List<F64>()
  while run.outcome() is none {
    earlier = run.ride?.bike else panic("the ride has gone")
    run.tick(Move {}, if from <= run.ride_time() < to { other } else { throttle })
    if (run.crate?.splats.size else 0) > peaks.size { peaks.push(0.0) }
    jolt = (run.ride?.bike else earlier).jolt_since(earlier, 0.005)
    if not peaks.is_empty() { peaks[peaks.size - 1] = max(peaks[peaks.size - 1], jolt) }
  }

  splats = run.crate?.splats else []
  List.filled_by(splats.size, i => Knock {
    peak: peaks[i].to_fixed(1),
    at: splats[i].x.round().to_int_clamped(),
    eggs: splats[i].eggs,
  })
}

// The time in hundredths, the whole eggs and the points.
fn receipt(run: Run) -> (Int, Int?, Int) {
  some(:home(score)) = run.outcome() else panic("the bike didn't get home")
  (score.time / 10, score.eggs.map(eggs => Int(eggs)), score.total())
}

// Links are scored by these knocks, so if one of the next five tests fails, undo the change.
test "flat out, the creek link's one knock breaks 4 eggs" {
  var run = hot_creek()
  expect carry(edit run) == [Knock { peak: "5.4", at: 62, eggs: 4 }]
  expect receipt(run) == (864, some(44), 4467)
}

test "leaning forward in the air softens the creek link's knock" {
  var run = hot_creek()
  knocks = carry(edit run, other: Controls { throttle: true, lean: :forward }, from: 4700, to: 5000)
  expect knocks.map(knock => (knock.peak, knock.eggs)) == [("3.9", 2)]
  expect receipt(run) == (870, some(46), 4561)
}

test "coming up short breaks 21 eggs in three knocks, and the next ride has a full crate" {
  var run = hot_creek()
  knocks = carry(edit run, other: Controls {}, from: 4000, to: 4500)
  expect knocks.map(knock => (knock.peak, knock.eggs)) == [("34.0", 12), ("8.2", 7), ("3.5", 2)]
  expect receipt(run) == (1043, some(27), 3438)
  run.start_ride()
  expect run == hot_creek() and run.crate?.whole == 48
}

test "the foreman's Dry Creek takes as long with eggs as without, and breaks 7" {
  var with_eggs = foremans_road(:creek), race = foremans_road(:creek)
  race.choose(:race)
  expect carry(edit race).is_empty() and receipt(race) == (794, none, 2485)
  expect carry(edit with_eggs).map(knock => (knock.peak, knock.eggs)) == [("2.9", 1), ("7.1", 6)]
  expect receipt(with_eggs) == (794, some(41), 4535)
}

test "the foreman's Badlands has ten knocks, and a stumble there empties the crate" {
  var flat_out = foremans_road(:badlands), stumbling = foremans_road(:badlands)
  knocks = carry(edit flat_out)
  expect knocks.map(knock => knock.eggs) == [1, 11, 1, 1, 11, 1, 1, 2, 8, 2] and knocks[1].at == 154
  expect receipt(flat_out) == (1289, some(9), 2403)

  last = carry(edit stumbling, other: Controls {}, from: 3500, to: 3800).last()
  expect last == Knock { peak: "3.5", at: 21, eggs: 1 }
  expect receipt(stumbling) == (1497, some(0), 1745)
}

test "choosing the other kind on the line, and then the first again, changes nothing" {
  var run = hot_creek()
  play(edit run, each(0, 1000, 5000))
  before = copy run
  run.choose(:race)
  expect run.kind() == :race and run.now == before.now and run.ride == before.ride
  run.choose(:egg_run)
  expect run == before
}

test "a redo is of the same kind, with a full crate" {
  var run = hot_creek()
  _ = carry(edit run)
  expect run.redone_from(94).crate == Crate() and humped_creek().redone_from(94).crate is none
}

test "at home, the checkpoint is as for a crash at the biggest splat, if there is one" {
  // Each knock is a place and a jolt. The checkpoints are at 24, 82 and 138 yards.
  (knocks, station) = each<(List<(F64, F64)>, Int?)>(
    ([], none),
    ([(153.6, 12.0), (92.6, 12.9), (30.9, 9.0)], some(276)),
    ([(153.6, 12.0), (92.6, 13.0)], some(164)),
    ([(128.0, 3.0)], some(276)),
    ([(127.9, 3.0)], some(164)),
    ([(153.6, 2.0), (13.9, 3.0)], none),
  )
  var run = foremans_road(:badlands), crate = Crate()
  _ = carry(edit run)
  for (x, jolt) in knocks {
    crate.bear(jolt, x, 5)
    crate.bear(0.0, x, 250)
  }

  run.crate = crate
  expect run.checkpoint().map(it => Int(it)) == station
}

test "after a crash, the checkpoint goes by the crash and not by the splats" {
  var run = foremans_road(:badlands)
  _ = carry(edit run, other: Controls { throttle: true, lean: :back }, from: 9500, to: 20_000)
  expect run.outcome() is some(:crashed(_)) and (run.ride?.bike.position.x else 200.0) < 72.0
  expect (run.crate?.worst_splat()?.x else 0.0) > 150.0
  expect run.checkpoint() == 48
}
