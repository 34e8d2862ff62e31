import ./bike { Controls }

fn through_json(run: Run) -> Run {
  kept = json.decode<KeptRoad>(json.encode(KeptRoad.of(run)))
  expect kept.is_road_of(run)
  kept.brought_back()
}

test "an unfinished road comes back just as it was, at whatever moment it was left" (
  course: Course,
  moves: List<Move>,
  is_borrowed: Bool,
) {
  origin: Origin = if is_borrowed { :borrowed } else { :own }
  var run = Run(course, moves[..min(moves.size, 200)], origin: origin)
  for move in moves[..min(moves.size, 20)] + [Move {}] {
    for _ in 0..7 { run.tick(move, Controls {}) }
    expect through_json(run) == run
  }
}

test "a road comes back as it was even from the paver's slowest station, which is in a gap" {
  var run = Run(:creek, List.filled(130, Move {}))
  for _ in 0..100 {
    run.tick(Move {}, Controls {})
    expect through_json(run) == run
  }
}

// After 1 tick the plate is still on its way to the last station, and after 2000 the bike is
// wrecked.
test "a finished road comes back with the bike on the line, as hot as when the plate stopped" {
  course = each(Course.all)
  var run = Run(course, List.filled(course.stations() - 1, Move {}))
  for _ in 0..each(1, 100, 1000, 2000) { run.tick(Move {}, Controls { throttle: true }) }
  back = through_json(run)
  run.start_ride()
  expect back == run and back.ride_time() == -2400
}

test "a road differs from another by its course, by any one move or by coming from a link" {
  moves = [Move {}, Move { tilt: 2 }]
  kept = KeptRoad.of(Run(:mesa, moves))
  expect not kept.is_road_of(Run(:creek, moves)) and not kept.is_road_of(Run(:mesa, moves[..1]))
  expect not kept.is_road_of(Run(:mesa, [Move {}, Move { tilt: 2, is_hurrying: true }]))
  expect not kept.is_road_of(Run(:mesa, moves, origin: :borrowed))
}

fn saved_text(
  course: Str = "creek",
  move: Str = `{"tilt":8}`,
  count: Int = 241,
  to_go: Int = 0,
) -> Text {
  moves = List.filled(count, move).join(",")
  "\{\"course\":\"{course}\",\"moves\":[{moves}],\"to_go\":{to_go}}"
}

test "a road that was saved before a friend's could be changed is the player's own" {
  expect json.decode<KeptRoad>(saved_text()).brought_back().origin == :own
}

test "a saved road that the paver couldn't have laid is refused" {
  expect json.try_decode<KeptRoad>(saved_text()) is not none
  text = each(
    saved_text(course: "river"),
    saved_text(move: `{"tilt":9}`),
    saved_text(count: 0),
    saved_text(count: 242),
    saved_text(to_go: -5),
    saved_text(to_go: 205),
  )
  expect json.try_decode<KeptRoad>(text) is none
}
