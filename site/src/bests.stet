// The player's best scores, which the browser keeps for each kind of ride.
import storage
import ./rules/course { Course }
import ./rules/kind { Kind }
import ./rules/records { Records }
import ./rules/score { Score }

// A tab from before there were egg runs would drop their bests if they shared the races' slot.
live races = storage.slot("records", Records {})
live egg_runs = storage.slot("egg-records", Records {})

// Whether the latest score to be entered became a best.
pub var is_latest_a_best = false

pub fn best_on(kind: Kind, course: Course) -> Score? {
  match kind {
    :race => @races.value.best_on(course)
    :egg_run => @egg_runs.value.best_on(course)
  }
}

// app.stet's claims say when this may be called, and with what.
pub fn enter(kind: Kind, course: Course, score: Score) {
  @is_latest_a_best = match kind {
    :race => @races.change(it => it.enter(course, score))
    :egg_run => @egg_runs.change(it => it.enter(course, score))
  }
}
