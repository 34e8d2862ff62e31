import fnv
import ./bike { Controls, Lean }
import ./run { Outcome }
import ./score { Score }

test "a dare reads back from its code" (course: Course, time: u32, first: List<Move>) {
  moves = (first + List.filled(course.stations(), Move {}))[..course.stations()]
  dare = Dare { course, time, moves }
  expect Dare.read(dare.code()) == dare
}

test "a code has the course, the time and a letter for each move" {
  moves = [Move { tilt: -8 }, Move {}, Move { tilt: 8, is_hurrying: true }]
  expect Dare { course: :mesa, time: 9870, moves }.code() == "mesa-9870-aiQ"
}

test "a damaged code is refused" {
  level = "i".repeat(240)
  expect Dare.read("creek-9000-{level}i") is not none
  code = each(
    "",
    "creek-9000-{level}",
    "creek-9000-{level}ii",
    "creek-9000-{level}r",
    "creek-9000-{level[1..]}é",
    "creek-soon-{level}i",
    "creek-99999999999-{level}i",
    "river-9000-{level}i",
  )
  expect Dare.read(code) is none
}

test "an egg run's link adds its whole eggs, even if there are none" {
  race = Dare { course: :mesa, time: 9870, moves: [Move {}] }
  expect race.query() == "road=mesa-9870-i"
  expect Dare { ..race, eggs: 0 }.query() == "road=mesa-9870-i&eggs=0"
}

test "a link has any whole number of eggs from 0 to 48" {
  eggs = each(0..=48)
  expect Dare.read(creek_link, egg_count: "{eggs}")?.eggs == eggs
}

test "a link's count of eggs is refused unless it's 0 to 48, in digits alone" {
  count = each("49", "-1", "-0", "+4", "4.5", "4.0", "1e1", "", " 4", "4 ", "four", "9".repeat(30))
  expect Dare.read(creek_link, egg_count: count) is none
}

// A link has no version, so the tests from here on record what the links that are already shared
// give. If one fails, undo the change to the game. Don't bring its numbers up to date.

const creek_link = "creek-9000-{"I".repeat(122)}{"Q".repeat(11)}{"D".repeat(16)}{"I".repeat(92)}"

// This has every letter, and lays both humps and bare dirt.
fn wavy_link(course: Course) -> Text {
  letters = "iIhgfedcbaABCDEFGHIiiijklmnopqQPONMLKJIhhHH".repeat(11)
  "{course.name}-9000-{letters[..course.stations()]}"
}

fn opened(link: Str) -> Run {
  dare = Dare.read(link) else panic("the link was refused")
  var run = Run(dare.course, dare.moves)
  run.start_ride()
  run
}

fn fingerprint(lines: [Text]) -> u32 { fnv.hash_32(lines.join("\n").bytes) }

type Rider = flat_out | braking | fidgeting | rearing | crawling | stalling

// What a rider holds for the tick that begins at `ms` on the ride's clock.
fn Rider.controls(self, ms: Int) -> Controls {
  match self {
    :flat_out => Controls { throttle: true }
    :braking => Controls { throttle: true, brake: 5500 <= ms < 6500 }
    :rearing => Controls { throttle: true, lean: :back }
    :crawling => Controls { throttle: ms.floor_mod(1000) < 300 }
    // On the creek link, this one brakes while rolling backward down the ramp.
    :stalling => Controls { throttle: ms < 2100 or ms >= 9500, brake: 8300 <= ms < 9500 }
    :fidgeting => Controls {
      throttle: ms >= 500 and ms % 700 < 600,
      brake: 1500 <= ms < 2500,
      lean: Lean.all[ms.floor_div(150).floor_mod(3)],
    }
  }
}

// Rides to the end, and returns a fingerprint of just where the bike was at every tick.
fn ride(edit run: Run, rider: Rider) -> u32 {
  var path = List<Text>()
  while run.outcome() is none and run.ride_time() < 60_000 {
    run.tick(Move {}, rider.controls(run.ride_time()))
    bike = run.ride?.bike else panic("the ride has gone")
    path.push("{bike.position.x} {bike.position.y} {bike.angle}")
  }

  fingerprint(path)
}

test "the creek link takes 8.64 s flat out, and 10.26 s with a second on the brake" {
  var flat_out = opened(creek_link), braked = opened(creek_link)
  _ = ride(edit flat_out, :flat_out)
  _ = ride(edit braked, :braking)
  some(:home(score)) = flat_out.outcome() else panic("the bike didn't get home")
  expect score.time / 10 == 864 and score.leftover == 26_229 and score.total() == 2267
  expect braked.outcome() is some(:home(_)) and braked.ride_time() / 10 == 1026
}

test "a level Mesa Steps leaves 106,003 pounds, and its ride hits too hard at 5.35 s" {
  var run = opened("mesa-9000-{"i".repeat(361)}")
  _ = ride(edit run, :flat_out)
  expect run.paver.road.hopper == 106_003
  expect run.outcome() == :crashed(:slammed) and run.ride_time() / 10 == 535
}

// Fingerprints of a course's ground, of the road in its wavy link, and of a ride on that.
table as_shared(course: Course) -> (u32, u32, u32) {
  :creek    => (1903159372, 2048850282, 3789155392)
  :potholes => (3675515549, 1304178808, 1442708490)
  :mesa     => (3299227497, 2096109605, 3956797506)
  :badlands => (1843477967, 2495774970, 3341649842)
  :leap     => (2592622878, 2534429010, 3519712400)
}

test "every course has the ground, and gives the road and the ride, that it always has" {
  course = each(Course.all)
  (ground, asphalt, path) = as_shared(course)
  var run = opened(wavy_link(course))
  expect fingerprint(run.paver.road.ground.map(land => "{land.height} {land.is_gap}")) == ground
  expect fingerprint(run.paver.road.patches.map(patch => "{patch.depth} {patch.laid_at}"))
    == asphalt
  expect ride(edit run, :fidgeting) == path
}

expect Course.all.map(course => course.bare_road().load)
  == [90_000, 120_000, 130_000, 140_000, 140_000]

test "the bike takes the path that it always has, however it's ridden" {
  (rider, outcome, path) = each(
    (Rider.flat_out, Outcome.home(Score { time: 8640, leftover: 26_229 }), 3688500331),
    (Rider.braking, Outcome.home(Score { time: 10_260, leftover: 26_229 }), 2572593751),
    (Rider.fidgeting, Outcome.home(Score { time: 11_585, leftover: 26_229 }), 2763121655),
    (Rider.rearing, Outcome.crashed(:flipped), 3277690917),
    (Rider.crawling, Outcome.crashed(:slammed), 1243348143),
    (Rider.stalling, Outcome.crashed(:slammed), 4229174661),
  )
  var run = opened(creek_link)
  expect ride(edit run, rider) == path
  expect run.outcome() == outcome
}
