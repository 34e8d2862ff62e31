// The foreman's run, which plays behind the title.
import ./rules/bike { Controls }
import ./rules/course { Course }
import ./rules/foreman
import ./rules/paver { Move }
import ./rules/run { Run }
import ./rules/units { stations_per_yard }

pub type Demo { moves: List<Move> }

pub fn Demo.new(course: Course) -> Demo {
  Demo { moves: foreman.moves(course.bare_road(), course.gaps()) }
}

// It opens on the best part, with the paver laying its last ramp.
pub fn Demo.opening(self, course: Course) -> Run {
  ramp = course.gaps().last()?.far else 0
  Run(course, @moves[..(ramp + 2) * stations_per_yard], origin: :foreman)
}

// What he tells the paver and the bike to do next.
pub fn Demo.orders(self, run: Run) -> (Move, Controls) {
  (@moves.get(run.paver.moves.size) else Move {}, foreman.controls(run))
}
