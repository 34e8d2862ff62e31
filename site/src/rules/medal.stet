import ./course { Course }
import ./kind { Kind }
import ./score { Score }

pub table Medal | title: Str {
  bronze        | "Bronze"
  silver        | "Silver"
  gold          | "Gold"
}

// Getting home at all is worth bronze.
pub table points_needed(kind: Kind, course: Course, medal: Medal) -> Int {
  _        | _         | :bronze => 0
  :race    | :creek    | :silver => 2200
  :race    | :creek    | :gold   => 2400
  :race    | :potholes | :silver => 1750
  :race    | :potholes | :gold   => 2000
  :race    | :mesa     | :silver => 1850
  :race    | :mesa     | :gold   => 2100
  :race    | :badlands | :silver => 1550
  :race    | :badlands | :gold   => 1800
  :race    | :leap     | :silver => 1600
  :race    | :leap     | :gold   => 1850
  :egg_run | :creek    | :silver => 4450
  :egg_run | :creek    | :gold   => 4650
  :egg_run | :potholes | :silver => 3200
  :egg_run | :potholes | :gold   => 3650
  :egg_run | :mesa     | :silver => 2900
  :egg_run | :mesa     | :gold   => 3500
  :egg_run | :badlands | :silver => 2550
  :egg_run | :badlands | :gold   => 2950
  :egg_run | :leap     | :silver => 2600
  :egg_run | :leap     | :gold   => 3150
}

pub fn Medal.won(course: Course, score: Score) -> Medal {
  Medal.all.last_where(medal => score.total() >= points_needed(score.kind(), course, medal))
    else :bronze
}

pub fn Medal.next(self) -> Medal? { Medal.all.get(Int(self) + 1) }
