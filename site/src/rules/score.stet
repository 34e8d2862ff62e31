// The score, which combines the riding time with the asphalt left over.
import json { Json }

// A ride earns a point for each hundredth of a second that it has in hand on this many ms.
pub const time_allowed = 30_000

// That makes a ton worth 10 points, or a tenth of a second.
const pounds_per_point = 200

pub data Score { time: Size, leftover: Size }
pub Score is Json

pub fn Score.time_points(self) -> Int { max(time_allowed - @time, 0).ceil_div(10) }

pub fn Score.asphalt_points(self) -> Int { @leftover / pounds_per_point }

pub fn Score.total(self) -> Int {
  claim result == max(3000 - @time / 10, 0) + @leftover / 200

  @time_points() + @asphalt_points()
}

// Nobody loses points by riding faster or by saving asphalt.
pub proof fn better_never_scores_less(better: Score, worse: Score) {
  require better.time <= worse.time and better.leftover >= worse.leftover
  claim better.total() >= worse.total() >= 0
}

expect Score { time: 9_875, leftover: 21_099 }.time_points() == 2013
expect Score { time: 9_875, leftover: 21_099 }.total() == 2118
expect Score { time: 45_000, leftover: 2000 }.total() == 10
