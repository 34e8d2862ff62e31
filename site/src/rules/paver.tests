import ./road { Ground }

// Level ground, with a gap at stations 10 to 13.
fn paver_with(load: Size) -> Paver {
  Paver(Road(List.filled_by(30, i => Ground { height: 0, is_gap: 10 <= i <= 13 }), load))
}

fn depths(paver: Paver) -> List<Size> { paver.road.patches.map(patch => patch.depth) }

test "a level plate lays an even mat, and skirts the gap" {
  var paver = paver_with(9000)
  paver.follow(List.filled(16, Move {}))
  expect depths(paver)[8..] == [110, 110, 0, 0, 0, 0, 110, 110]
  expect paver.road.hopper == 9000 - 12 * 110
  expect paver.clock == 12 * 110 + 4 * 200
}

test "the plate can climb while it skirts a gap, and that costs no asphalt" {
  var paver = paver_with(9000)
  paver.follow(List.filled(10, Move {}) + List.filled(4, Move { tilt: 6 }))
  expect paver.road.hopper == 9000 - 10 * 110

  // It rises by 20, 36, 50, 62 and 71 mils.
  paver.advance(Move { tilt: 6 })
  expect depths(paver)[14] == 349
}

test "hurrying lays the same mat, sooner" {
  var paver = paver_with(9000)
  paver.follow(List.filled(3, Move { is_hurrying: true }))
  expect depths(paver) == [110, 110, 110]
  expect paver.road.patches.map(patch => patch.laid_at) == [45, 90, 135]
}

test "the mat tapers away as the hopper runs out" {
  var paver = paver_with(800)
  paver.follow(List.filled(6, Move {}))
  expect depths(paver) == [110, 110, 97, 81, 67, 56]
}

test "moves past the end of the road are ignored" {
  var paver = paver_with(9000)
  paver.follow(List.filled(40, Move {}))
  expect paver.road.is_complete() and paver.moves.size == 30
}

test "the forecast is what then gets laid" (before: List<Move>, tilt: Tilt, load: u16) {
  var paver = paver_with(load)
  paver.follow(before)
  first = paver.road.patches.size
  forecast = paver.forecast(tilt, 12)
  expect forecast.size == min(12, 30 - first)
  paver.follow(List.filled(12, Move { tilt }))
  for i, height in forecast {
    expect paver.road.ground[first + i].is_gap or paver.road.surface_at(first + i) == height
  }
}
