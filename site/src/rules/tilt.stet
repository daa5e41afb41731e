// Tilts, and the turns between them. Both are whole degrees, and clockwise is positive.
import math { pi }

// Where a feather's tip points, measured from upright.
pub type Tilt = Int where 0 <= it < 360

// The needle has two ends, so no tilt is more than a quarter turn from another.
pub type Turn = Int where -90 <= it < 90

pub fn turned(tilt: Tilt, degrees: Turn) -> Tilt {
  claim turn_between(tilt, result) == degrees

  (tilt + degrees).floor_mod(360)
}

// The shortest turn that lays a line at `from` along a line at `to`.
pub fn turn_between(from: Tilt, to: Tilt) -> Turn {
  claim (from + result - to).floor_mod(180) == 0

  (to - from + 90).floor_mod(180) - 90
}

pub fn radians(degrees: Int) -> F64 { F64(degrees) * pi / 180.0 }

expect turned(350, 30) == 20 and turned(5, -10) == 355
expect turn_between(350, 20) == 30 and turn_between(20, 350) == -30
expect turn_between(10, 190) == 0 and turn_between(10, 185) == -5
