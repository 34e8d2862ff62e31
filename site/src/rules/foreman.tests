import ./course { Course }
import ./medal { Medal }

fn finish(edit run: Run) {
  while run.outcome() is none and run.ride_time() < 60_000 { run.tick(Move {}, controls(run)) }
}

test "the foreman wins gold on every course" {
  course = each(Course.all)
  var run = Run(course, moves(course.bare_road(), course.gaps()))
  finish(edit run)
  some(:home(score)) = run.outcome() else panic("he didn't get home")
  expect Medal.won(course, score) == :gold
}

test "not even the foreman gets home on a road that was laid without touching the lever" {
  course = each(Course.all)
  var run = Run(course, List.filled(500, Move {}))
  finish(edit run)
  expect run.outcome() is some(:crashed(_))
}

test "the foreman's chalk line climbs away from home, and comes down on the far side of the gap" {
  course = each(Course.all)
  road = course.bare_road()
  for gap in course.gaps() {
    line = chalk(road, gap)
    lip = gap.far * 2 - line.first
    expect line.heights[0] < line.heights[4] and line.heights[lip] > line.heights[lip + 2]
    expect line.heights[lip] > road.ground[gap.far * 2].height + 700
  }
}
