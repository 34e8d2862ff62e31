test "Dry Creek has its hollow, its gap and its load" {
  road = Course.creek.bare_road()
  expect road.ground.size == 241 and road.hopper == 90_000
  expect -735 <= road.ground[56].height <= -665
  expect [126, 127, 139, 140].map(station => road.ground[station].is_gap)
    == [false, true, true, false]
}

test "every course has solid ground to start on, to finish on and between its gaps" {
  course = each(Course.all)
  var solid_from = 0
  for gap in course.gaps() {
    expect gap.near - solid_from >= 30 and gap.near < gap.far
    solid_from = gap.far
  }

  expect course.yards - solid_from >= 30
}

test "every contour runs in order, from home to the end of its course" {
  course = each(Course.all)
  distances = course.contour().map(point => point.0)
  expect distances.first() == 0 and distances.last() == course.yards
  for i in 1..distances.size { expect distances[i - 1] < distances[i] }
}

test "on every course, the ground has a gap just where the course lists one" {
  course = each(Course.all)
  var listed = List<Int>(), found = List<Int>()
  for gap in course.gaps() {
    for station in gap.near * 2 + 1..gap.far * 2 { listed.push(station) }
  }

  for station, ground in course.bare_road().ground {
    if ground.is_gap { found.push(station) }
  }

  expect found == listed
}
