fn short_road(load: Size) -> Road {
  Road(
    [
      Ground { height: 100 },
      Ground { height: 200, is_gap: true },
      Ground { height: -50 },
      Ground { height: 30 },
    ],
    load,
  )
}

test "asphalt goes from the hopper to the ground, but never into a gap" {
  var road = short_road(1000)
  for now in 0..3 { road.lay(300, now) }
  expect road.patches.map(patch => patch.depth) == [300, 0, 300]
  expect road.hopper == 400 and road.laid() == 600
  expect not road.is_complete()
}

test "the hopper gives what it has left, and then nothing" {
  var road = short_road(450)
  for now in 0..4 { road.lay(300, now) }
  expect road.patches.map(patch => patch.depth) == [300, 0, 150, 0]
  expect road.hopper == 0 and road.is_complete()
}

test "the surface is the ground plus the asphalt, and is bare and level past the ends" {
  var road = short_road(1000)
  for now in 0..3 { road.lay(70, now) }
  expect [-9, 0, 2, 3, 99].map(station => road.surface_at(station)) == [100, 170, 20, 30, 30]
}
