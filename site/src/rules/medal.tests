import ./crate { Eggs }

// The medal for a score that's worth just this many points, all of them for asphalt.
fn medal_for(course: Course, points: Size, eggs: Eggs? = none) -> Str {
  Medal.won(course, Score { time: 30_000, leftover: points * 200, eggs }).title
}

expect [0, 2199, 2200, 2399, 2400].map(points => medal_for(:creek, points))
  == ["Bronze", "Bronze", "Silver", "Silver", "Gold"]

test "an egg run has its own medals, even if no egg is left" {
  (course, silver, gold) = each(
    (Course.creek, 4450, 4650),
    (Course.potholes, 3200, 3650),
    (Course.mesa, 2900, 3500),
    (Course.badlands, 2550, 2950),
    (Course.leap, 2600, 3150),
  )
  expect [0, silver - 1, silver, gold - 1, gold].map(points => medal_for(course, points, eggs: 0))
    == ["Bronze", "Bronze", "Silver", "Silver", "Gold"]
}
