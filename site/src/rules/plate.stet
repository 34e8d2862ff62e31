// The floating plate. The player sets its tilt, and its path bends toward that slope over the next
// several yards.
import ./units { yards }

pub const max_tilt = 8
pub const percent_per_notch = 4

// The lever's position, in notches from level. Up is positive.
pub type Tilt = Int where -max_tilt <= it <= max_tilt

// The tow arms can't lift the plate more than this many mils off the ground.
pub const max_depth = 1800

// At each station the plate makes up one part in `lag` of the difference between its slope and its
// tilt. So it's about two thirds of the way there after three yards.
const lag = 6

// Slopes are in hundredths of a percent, and at 20 of those the plate rises one mil a station.
const slope_per_notch = 100 * percent_per_notch
const slope_per_mil = 20

pub data Plate { height: Int, slope: Int = 0 }

// Where the plate is one station later, if the ground there is at height `ground`.
pub fn Plate.glide(self, tilt: Tilt, ground: Int) -> Plate {
  spec wanted = tilt * slope_per_notch

  // It always moves toward its tilt, never passes it, and never jumps to it.
  claim if @slope < wanted { @slope < result.slope <= wanted }
  claim if @slope > wanted { @slope > result.slope >= wanted }
  claim (result.slope - @slope).abs() * 6 <= (wanted - @slope).abs() + 5

  // It never digs into the ground.
  claim ground <= result.height <= ground + max_depth

  shortfall = tilt * slope_per_notch - @slope
  turn = shortfall.abs().ceil_div(lag)
  slope = if shortfall > 0 { @slope + turn } else { @slope - turn }
  Plate { height: (@height + slope / slope_per_mil).clamp(ground, ground + max_depth), slope }
}

// How many yards the plate's slope climbs in one station.
pub fn Plate.rise(self) -> F64 { yards(@slope / slope_per_mil) }

// The slope that the plate has reached, in notches, so that it can be shown beside the lever.
pub fn Plate.notches(self) -> F64 { F64(@slope) / F64(slope_per_notch) }
