import ../rules/bike { front_mount }
import ../rules/paver { Move }

test "the bike is drawn where the rules have it, and further on only by the frame's spare time" {
  throttle = Controls { throttle: true }
  var run = Run(:creek, List.filled(241, Move {}))
  run.start_ride()
  var staging = Staging.of(run)
  for _ in 0..1000 { run.tick(Move {}, throttle) }
  bike = run.ride?.bike else panic("the ride has gone")
  expect bike.velocity.x < -5.0

  staging.follow(run, throttle, 0.016, 0.0)
  expect staging.bike == bike
  staging.follow(run, throttle, 0.016, 0.004)
  expect staging.bike == Bike { ..bike, position: bike.position + bike.velocity * 0.004 }
}

test "a wheel stays on the bike as it meets the wall of a ravine" {
  var run = Run(:potholes, List.filled(321, Move { tilt: -1 }))
  run.start_ride()
  while run.outcome() is none { run.tick(Move {}, Controls { throttle: true }) }
  bike = Staging.of(run).bike else panic("the bike has gone")
  expect run.outcome() == :crashed(:slammed) and bike.position.y < -1.0
  expect (bike.hub(front_mount, run.paver.road, run.now) - bike.position).length() < 1.0
}
