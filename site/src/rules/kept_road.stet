// A road that has been thrown away, in the form that the browser keeps.
import json { Json }
import ./course { Course }
import ./origin { Origin }
import ./paver { Move }
import ./run { Run }

// No station takes the paver longer than this many ms.
type TimeToGo = Int where 0 <= it <= 200

// Like a link, it holds the paver's moves, so no saved text can give a road that breaks the rules.
// A station is laid as the plate sets out for it, and `to_go` is how soon it would have got there.
pub type KeptRoad {
  pub readonly course: Course,
  moves: List<Move>,
  to_go: TimeToGo,
  is_borrowed: Bool = false,
} where 0 < moves.size <= course.stations()

pub KeptRoad is Json

pub fn KeptRoad.of(run: Run) -> KeptRoad {
  require not run.paver.moves.is_empty()

  to_go = if run.paver.road.is_complete() { 0 } else { run.paver.clock - run.now }
  KeptRoad { course: run.course, moves: run.paver.moves, to_go, is_borrowed: run.origin != :own }
}

pub fn KeptRoad.is_road_of(self, run: Run) -> Bool {
  @course == run.course and @moves == run.paver.moves and @is_borrowed == (run.origin != :own)
}

pub fn KeptRoad.brought_back(self) -> Run {
  Run.resumed(@course, @moves, @to_go, if @is_borrowed { :borrowed } else { :own })
}

// A road that's brought back has the asphalt, the heat and the hopper that it was thrown away with.
// If it began as a friend's, the dare is over, but it's still not the player's own.
pub proof fn comes_back_as_it_was(run: Run) {
  require not run.paver.moves.is_empty()
  claim if KeptRoad.of(run) returns kept and kept.brought_back() returns back {
    back.course == run.course
      and back.paver == run.paver
      and back.origin == (if run.origin == :own { Origin.own } else { Origin.borrowed })
      and if run.paver.road.is_complete() {
        back.now == run.paver.clock and back.ride is some(ride) and not ride.has_set_off
      } else {
        back.now == run.now and back.ride is none
      }
  }
}

pub proof fn reads_back(kept: KeptRoad) {
  claim json.try_decode<KeptRoad>(json.encode(kept)) == kept
}
