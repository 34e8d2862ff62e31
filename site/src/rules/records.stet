// The player's best score on each course.
import json { Json }
import ./course { Course }
import ./score { Score }

// The keys are the courses' names.
pub data Records { best: Map<Text, Score> = Map() }
pub Records is Json

pub fn Records.best_on(self, course: Course) -> Score? { @best.get(course.name) }

// Returns true if the score is a new best.
pub fn Records.enter(edit self, course: Course, score: Score) -> Bool {
  claim @best_on(course) == if result { some(score) } else { old @best_on(course) }
  claim result
    == if old @best_on(course) is some(best) { score.total() > best.total() } else { true }

  // No other course gains a best, loses one or has it changed.
  claim every other: Course { other == course or @best_on(other) == old @best_on(other) }
  claim every name, other in old @best { name == course.name or @best.get(name) == other }
  claim every name, _ in @best { name == course.name or (old @best).has(name) }

  if @best_on(course) is some(best) and best.total() >= score.total() { return false }
  @best[course.name] = score
  true
}
