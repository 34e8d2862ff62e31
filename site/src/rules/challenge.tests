test "a challenge reads back from its code" (course: Course, time: u32, first: List<Move>) {
  moves = (first + List.filled(course.stations(), Move {}))[..course.stations()]
  challenge = Challenge { course, time, moves }
  expect Challenge.read(challenge.code()) == challenge
}

test "a code has the course, the time and a letter for each move" {
  moves = [Move { tilt: -8 }, Move {}, Move { tilt: 8, is_hurrying: true }]
  expect Challenge { course: :mesa, time: 9870, moves }.code() == "mesa-9870-aiQ"
}

test "a damaged code is refused" {
  level = "i".repeat(240)
  expect Challenge.read("creek-9000-{level}i") is not none
  code = each(
    "",
    "creek-9000-{level}",
    "creek-9000-{level}ii",
    "creek-9000-{level}r",
    "creek-9000-{level[1..]}é",
    "creek-soon-{level}i",
    "creek-99999999999-{level}i",
    "river-9000-{level}i",
  )
  expect Challenge.read(code) is none
}
