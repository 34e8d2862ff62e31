// The score, which combines the riding time with the asphalt left over, and any whole eggs.
import json { Json }
import ./crate { Eggs }
import ./kind { Kind }
import ./units { pounds_per_ton }

// A ride earns a point for each hundredth of a second that it has in hand on this many ms.
pub const time_allowed = 30_000
const ms_per_point = 10
pub const points_per_second = 1000 / ms_per_point

// That makes a ton worth 10 points, or a tenth of a second.
const pounds_per_point = 200
pub const points_per_ton = pounds_per_ton / pounds_per_point

pub const points_per_egg = 50

// `eggs` is none for a race, and so for every score that was saved before there were egg runs.
pub data Score { time: Size, leftover: Size, eggs: Eggs? = none }
pub Score is Json

pub fn Score.kind(self) -> Kind {
  if @eggs is none { :race } else { :egg_run }
}

pub fn Score.time_points(self) -> Int { max(time_allowed - @time, 0).ceil_div(ms_per_point) }

pub fn Score.asphalt_points(self) -> Int { @leftover / pounds_per_point }

pub fn Score.egg_points(self) -> Int { (@eggs else 0) * points_per_egg }

pub fn Score.total(self) -> Int {
  claim result == max(3000 - @time / 10, 0) + @leftover / 200 + 50 * (@eggs else 0)

  @time_points() + @asphalt_points() + @egg_points()
}

// Nobody loses points by riding faster, by saving asphalt or by breaking fewer eggs.
pub proof fn better_never_scores_less(better: Score, worse: Score) {
  require better.time <= worse.time and better.leftover >= worse.leftover
  require (better.eggs else 0) >= (worse.eggs else 0)
  claim better.total() >= worse.total() >= 0
}

expect Score { time: 9_875, leftover: 21_099 }.time_points() == 2013
expect Score { time: 9_875, leftover: 21_099 }.total() == 2118
expect Score { time: 45_000, leftover: 2000 }.total() == 10
expect Score { time: 45_000, leftover: 2000, eggs: 48 }.total() == 2410
