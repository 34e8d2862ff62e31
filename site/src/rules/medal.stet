import ./course { Course }

pub table Medal | title: Str {
  bronze        | "Bronze"
  silver        | "Silver"
  gold          | "Gold"
}

// Getting home at all is worth bronze.
pub table points_needed(course: Course, medal: Medal) -> Int {
  _         | :bronze => 0
  :creek    | :silver => 2200
  :creek    | :gold   => 2400
  :potholes | :silver => 1750
  :potholes | :gold   => 2000
  :mesa     | :silver => 1850
  :mesa     | :gold   => 2100
  :badlands | :silver => 1550
  :badlands | :gold   => 1800
  :leap     | :silver => 1600
  :leap     | :gold   => 1850
}

pub fn Medal.won(course: Course, points: Int) -> Medal {
  Medal.all.last_where(medal => points >= points_needed(course, medal)) else :bronze
}

pub fn Medal.next(self) -> Medal? { Medal.all.get(Int(self) + 1) }

expect [0, 2199, 2200, 2399, 2400].map(points => Medal.won(:creek, points).title)
  == ["Bronze", "Bronze", "Silver", "Silver", "Gold"]
