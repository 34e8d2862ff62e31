import ./bike { Controls }
import ./paver { Move }
import ./plate { Tilt }

fn after(stations: Size, tilt: Tilt, kind: Kind = :race) -> Advice {
  var trip = Run(:creek, List.filled(stations, Move { tilt }))
  trip.choose(kind)
  advice(trip)
}

test "the foreman talks the player through the gap from 63 to 70 yards" {
  expect [0, 20, 100, 128, 134, 148, 170].map(stations => after(stations, 0))
    == [:steady, :steady, :gap, :climb, :descend, :level, :steady]
}

test "on an egg run, the foreman says that a lower ramp lands softer, while it can still be made lower" {
  expect [0, 20, 100, 128, 134, 148, 170].map(stations => after(stations, 0, kind: :egg_run))
    == [:steady, :steady, :gap, :climb_gently, :descend_gently, :level, :steady]
}

test "the foreman notices a mat that's too thin or too deep, and an empty hopper" {
  expect after(30, -2) == :thin and after(30, 2) == :thick and after(110, 8) == :empty
}

test "on the way home, the foreman warns of the jump from 30 yards before it" {
  var trip = Run(:creek, List.filled(241, Move {})), said = List<(Advice, Int)>()
  trip.start_ride()
  while trip.outcome() is none and said.size < 3 {
    x = (trip.ride?.bike.position.x else 0.0).round().to_int_clamped()
    if said.last()?.0 != advice(trip) { said.push((advice(trip), x)) }
    trip.tick(Move {}, Controls { throttle: true })
  }

  expect said == [(:throttle, 118), (:home, 118), (:jump, 100)]
}
