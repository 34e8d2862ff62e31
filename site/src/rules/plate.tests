fn after(stations: Int, tilt: Tilt) -> Plate {
  var plate = Plate { height: 100 }
  for _ in 0..stations { plate = plate.glide(tilt, 0) }
  plate
}

test "the plate takes several yards to answer the lever" {
  expect after(1, 3).notches() == 0.5
  expect 1.9 < after(6, 3).notches() < 2.1
  expect 2.8 < after(16, 3).notches() < 3.0
  expect after(40, 3).notches() == 3.0
}

test "once it has settled, a notch climbs four yards in a hundred" {
  expect after(60, 1).height - after(40, 1).height == 400
}

test "a level plate bridges a hollow, and is pushed up by a rock" {
  plate = Plate { height: 100 }
  expect plate.glide(0, -500).height == 100
  expect plate.glide(0, 250).height == 250
}

test "the plate goes no lower than the ground, and no higher than its arms reach" {
  expect after(50, -8).height == 0
  expect after(50, 8).height == 1800
}
