// The splats that the player can see. They outlast their ride, to show what to pave differently.
import ./course { Course }
import ./crate { Splat }
import ./run { Run }

pub type Trail { course: Course, pub readonly splats: List<Splat> }

pub fn Trail.of(run: Run) -> Trail {
  Trail { course: run.course, splats: run.crate?.splats else [] }
}

// Catches up with a run that has moved on, changed its kind or taken another's place.
pub fn Trail.follow(edit self, run: Run) {
  if run.has_set_off() or run.course != @course or run.kind() == :race { self = Trail.of(run) }
}
