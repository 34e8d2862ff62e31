import ./bike { Controls, Lean }
import ./dare { Dare }
import ./crate { Eggs }
import ./paver { Move }
import ./run { Run }

// The medal for a score that's worth just this many points, all of them for asphalt.
fn medal_for(course: Course, points: Size, eggs: Eggs? = none) -> Str {
  Medal.won(course, Score { time: 30_000, leftover: points * 200, eggs }).title
}

expect [0, 2199, 2200, 2399, 2400].map(points => medal_for(:creek, points))
  == ["Bronze", "Bronze", "Silver", "Silver", "Gold"]

test "an egg run has its own medals, even if no egg is left" {
  (course, silver, gold) = each(
    (Course.creek, 4450, 4650),
    (Course.potholes, 3200, 3650),
    (Course.mesa, 2900, 3500),
    (Course.badlands, 2550, 2950),
    (Course.leap, 2600, 3150),
  )
  expect [0, silver - 1, silver, gold - 1, gold].map(points => medal_for(course, points, eggs: 0))
    == ["Bronze", "Bronze", "Silver", "Silver", "Gold"]
}

// A road that wins gold with eggs, in a link's letters. Each is much like the foreman's, but
// smoother.
fn golden_road(course: Course) -> List<Str> {
  match course {
    :creek => [
      "iiiiiiiiiiiiiiiiiiiiiiiiiiiiiiiiiiiiiiiiiiiiiiiiiiiiiiiiiiiiiiiiiiiiiiiiiiiiiiiiiiiiiiiiii",
      "iiiiiiiiiiiiiiiiiiiiiiiiijjkkklmnnopponlkihffeddddddddeedeiiijjijijiiiiiiiiiiiiiiiiiiiiiii",
      "iiiiiiiiiiiiiiiiiiiiiiiiiiiiiiiiiiiiiiiiiiiiiiiiiiiiijiijiijh",
    ]
    :potholes => [
      "iiiiiiiiiiiiiiiiiiiiiiiiiiiiiiiiiiiiiiiiiiiiihiiiiiiiiiiiiiiiiiiiiiiiiiiiiiiiiiiiiiiiiiiij",
      "jklmnopppponmkihfeedddccdddeeeehiiijijiijiiiiiiiiiiiiiiiiiiiiiiiiiiiiiihhhhgghhhijjjjjjjji",
      "ihhghhhijjjjkjjjjjjiiiiiiiiiijklmnnopppponljhgeddcccbcccceeejjjjjijiiijiiiiiiiiiiiiiiiiiii",
      "iiiiiiiiiiiiiiiiiiiiiiiiiiiiiiiiiiiiiiiiiiiiiiiiihi",
    ]
    :mesa => [
      "iiiiiiiiiiiiiiiiiijjjjjjjkkkkkkkkkkkkkkkkllkkkkkkkkkkkkkjjjjjjjjjjiiiiiiiiiiiiiiiiijjjkkkl",
      "lllllmnnooppppqqpqqpkjgfeeddddcddddddddddgghhiiijijiiijiiiiiiiiiiiiiiiiiiiijjkklllmmmmmmmm",
      "mmllllllllkkkkjjjjjjjiiiiiiiiiiiiiiiiiiiiiiiiijklmnoopppqqpqqpphgfeddccccddddddddggiijjiji",
      "ijiiiiiiiiiiiiiiiiiiiiiiiiiiiijjkkkklllllllkllkkkkkkkkkjjjjjiiiiiiiiiiiiiiiiiiiiiiiijijiij",
      "h",
    ]
    :badlands => [
      "iiiiiiiiiiiiiiiiiiiihhhihhihiihhiiiiiiiijjjjjjkjkjjjjjjjiiiiiiiiiiiiiiiiijjklmnnoppppqqpqq",
      "fedccbbbccccccddfgghhhiiiiihiihiiiiihiiiiijjjjjkkklllklkkkkkkjjjjiiiiiiiiiiiiiihhhihhhihhh",
      "hhiiijjkkllmnooppppppqqpqkjjedcbaaaaaaaaaeegghhiiihhihhhhhhhhhhhhhhhhhhhhhhiihiiiiiiiiiiii",
      "ijjjjjjjjjjjjjjjjjjiiiiiiiiiiiijjkmmnopppqqpqpqpedcbbbbbbbbccddefghhhiiiiiiiiiiiiiiiiiiijj",
      "jjjjkkkkkjjjjjjjjiiiiiiiiiiiiiiiiiiiihihi",
    ]
    :leap => [
      "iiiiiiiiiiiiiiiiiiiiiiihhhhhhiiiiiijjjjijiiiiiiiiiijiiiiiiiiiiiiiiiiiiiiiiiiiiiiiiiiiiijjk",
      "lmnnoppppqqqpqpqppokmmmmgffeeddddddddddddeeeeeefffggggggghghhhhhhhiiijjjjjjjkkkkkkkkkkkkkk",
      "kkkkkkkkkkkkkjjkjjjjjjjjjiiiijiiiiiiiiiiiiiiijjklmnooppqpqqpjigfeedddccdddddddeffgghhhhiih",
      "ihihihhhhhhiiiiiijjjjjjjjjjjijjjjjjjjjjjjjjjjjjijijijjjjklmnoppppqqpqpfecbaaaaaaaaaaijjjjj",
      "jjiiiiiiiiiihhihhiiiiiiiiijjkkkkkkkllllklkklkkkkkkjjjjjjiiiiiiiiiiiiiiiiiiijijiii",
    ]
  }
}

// The lean for each fifth of a second on that road, forward or back. The throttle is always held.
table golden_leans(course: Course) -> Str {
  :creek    => "-----------------------bbbfff"
  :potholes => "----------------------f-----------------ff"
  :mesa     => "------------------------f-------------fff"
  :badlands => "---------------------------------bb"
  :leap     => "-----------------------------------------------ff"
}

test "gold can be won on an egg run of every course" {
  course = each(Course.all)
  link = Dare.read("{course.name}-0-{golden_road(course).join("")}") else panic("bad road")
  var run = Run(course, link.moves)
  run.choose(:egg_run)
  run.start_ride()
  while run.outcome() is none and run.ride_time() < 30_000 {
    lean: Lean = match golden_leans(course).bytes.get(run.ride_time() / 200) {
      some('f') => :forward
      some('b') => :back
      else => :upright
    }

    run.tick(Move {}, Controls { throttle: true, lean })
  }

  some(:home(score)) = run.outcome() else panic("the bike didn't get home")
  expect score.kind() == :egg_run and Medal.won(course, score) == :gold
}
