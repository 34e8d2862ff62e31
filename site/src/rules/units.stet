// The rules count in whole numbers, so that nothing is lost to rounding.
//
// - The road is measured at stations, half a yard apart, counted from home.
// - Heights and depths are in mils, which are thousandths of a yard.
// - Asphalt is in pounds, and a pound covers one station to a depth of one mil.
// - Times are in milliseconds, from the moment that the paver sets out.

pub const stations_per_yard = 2
pub const mils_per_yard = 1000
pub const pounds_per_ton = 2000

// How far a station is from home, in yards.
pub fn station_x(station: Int) -> F64 { F64(station) / F64(stations_per_yard) }

// The last station that is no further from home than x yards.
pub fn station_before(x: F64) -> Int {
  claim if x.abs() <= 1e6 { F64(result) == (x * 2.0).floor() }

  (x * F64(stations_per_yard)).floor().to_int_clamped()
}

pub fn yards(mils: Int) -> F64 { F64(mils) / F64(mils_per_yard) }

expect station_x(7) == 3.5
expect station_before(3.9) == 7
expect station_before(-0.1) == -1
expect yards(1250) == 1.25
