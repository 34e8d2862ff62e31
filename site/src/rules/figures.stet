// How the rules' numbers are written for the player.
import ./road { Road }
import ./run { Run }

const pounds_per_tenth = 200

// The asphalt in the hopper and on the ground, in tenths of a ton. One is rounded down and the
// other up, so that what the player reads adds up to the load too.
pub fn tenths_left_and_laid(road: Road) -> (Int, Int) {
  claim result.0 == road.hopper / 200
  claim if road.load % 200 == 0 { (result.0 + result.1) * 200 == road.load }

  (road.hopper / pounds_per_tenth, road.laid().ceil_div(pounds_per_tenth))
}

pub proof fn the_dashboard_adds_up(run: Run) {
  amounts = tenths_left_and_laid(run.paver.road)
  claim amounts.0 + amounts.1 == run.course.tons * 10
}

pub fn tenths(count: Int) -> Text { "{count / 10}.{count % 10}" }

pub fn tons(pounds: Size) -> Text { tenths(pounds / pounds_per_tenth) }

// A clock that hasn't started shows zero.
pub fn seconds(ms: Int) -> Text {
  hundredths = max(ms, 0) / 10
  "{hundredths / 100}.{(hundredths % 100).zero_pad(2)}"
}

pub fn whole_eggs(count: Int) -> Text { count.with_noun("whole egg", "whole eggs") }

pub fn inches(mils: Size) -> Int { (mils * 36 + 500) / 1000 }

pub fn miles_per_hour(yards_per_second: F64) -> Int {
  (yards_per_second * 3600.0 / 1760.0).round().to_int_clamped()
}

pub fn grade(percent: Int) -> Text {
  if percent > 0 { "Up {percent}%" } else if percent < 0 { "Down {-percent}%" } else { "Level" }
}

expect [0, 199, 200, 54_943].map(pounds => tons(pounds)) == ["0.0", "0.0", "0.1", "27.4"]
expect [-500, 7905, 12_039].map(ms => seconds(ms)) == ["0.00", "7.90", "12.03"]
expect [0, 110, 1000].map(mils => inches(mils)) == [0, 4, 36]

expect [0, 1, 48].map(count => whole_eggs(count))
  == ["0 whole eggs", "1 whole egg", "48 whole eggs"]

expect miles_per_hour(22.0) == 45
expect [8, 0, -32].map(percent => grade(percent)) == ["Up 8%", "Level", "Down 32%"]
