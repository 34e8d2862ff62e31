import json

// These are worth 2,000, 2,000 and 2,001 points.
const steady = Score { time: 10_000, leftover: 0 }
const thrifty = Score { time: 11_000, leftover: 20_000 }
const better = Score { time: 11_000, leftover: 20_200 }

test "a tie leaves the first score standing, and one more point replaces it" {
  var records = Records {}
  expect records.enter(:mesa, steady)
  expect not records.enter(:mesa, thrifty) and records.best_on(:mesa) == steady
  expect records.enter(:mesa, better) and records.best_on(:mesa) == better
}

test "a first score is a best even if it's worth nothing, and only on its own course" {
  course = each(Course.all)
  var records = Records {}
  expect records.enter(course, Score { time: 60_000, leftover: 0 })
  expect Course.all.filter(other => records.best_on(other) is not none) == [course]
}

test "each course's best is the first of its highest scores, and reads back once it's saved" (
  rides: List<(Course, u16, u16)>,
) {
  scores = rides.map(((course, time, leftover)) => (course, Score { time, leftover }))
  var records = Records {}
  for (course, score) in scores { _ = records.enter(course, score) }
  saved = json.decode<Records>(json.encode(records))
  for course in Course.all {
    own = scores.filter(entry => entry.0 == course).map(entry => entry.1)
    best = own.first_where(score => own.all(other => other.total() <= score.total()))
    expect records.best_on(course) == best and saved.best_on(course) == best
  }
}
