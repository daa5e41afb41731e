// A player's habit is the part of their misses that depends only on the feather's own tilt. It
// could pass for a pull, since a feather far from upright often follows one that was nearer.
import math { dot }
import ./tilt { Tilt, radians }

// Each part is in degrees, at the tilt where it's strongest.
pub data Habit {
  // Leans every answer clockwise, or counterclockwise if it's negative.
  clockwise: F64 = 0.0,
  // Leans answers toward upright, or toward level if it's negative.
  upright: F64 = 0.0,
  // Leans answers toward the nearer of upright and level, or toward the diagonals if it's negative.
  square: F64 = 0.0,
  // Turns the feather's tip toward the top, or toward the bottom if it's negative.
  tip_up: F64 = 0.0,
}

fn toward_upright(tilt: Tilt) -> F64 { -radians(2 * tilt).sin() }
fn toward_square(tilt: Tilt) -> F64 { -radians(4 * tilt).sin() }
fn toward_tip_up(tilt: Tilt) -> F64 { -radians(tilt).sin() }

// The miss that this habit alone would give.
pub fn Habit.miss_at(self, tilt: Tilt) -> F64 {
  @clockwise
    + @upright * toward_upright(tilt)
    + @square * toward_square(tilt)
    + @tip_up * toward_tip_up(tilt)
}

// Finds the habit that best explains the misses, by least squares.
pub fn fit(tilts: [Tilt], misses: [F64]) -> Habit {
  require tilts.size == misses.size and tilts.size > 0

  uprights = tilts.map(tilt => toward_upright(tilt))
  squares = tilts.map(tilt => toward_square(tilt))
  tips = tilts.map(tilt => toward_tip_up(tilt))
  (upright, square, tip_up) =
    best_mix(centered(uprights), centered(squares), centered(tips), centered(misses))
  clockwise = mean(misses) - upright * mean(uprights) - square * mean(squares) - tip_up * mean(tips)
  Habit { clockwise, upright, square, tip_up }
}

// What's left of each miss once the habit has been taken out.
pub fn remove(tilts: [Tilt], misses: [F64]) -> List<F64> {
  habit = fit(tilts, misses)
  List.filled_by(misses.size, i => misses[i] - habit.miss_at(tilts[i]))
}

// How much of `a`, `b` and `c` add up to the nearest thing to `target`, by Cramer's rule.
fn best_mix(a: [F64], b: [F64], c: [F64], target: [F64]) -> (F64, F64, F64) {
  // This keeps the determinant above zero when the tilts are too alike to tell the parts apart.
  slack = 1e-6
  with_a = (dot(a, a) + slack, dot(a, b), dot(a, c))
  with_b = (dot(b, a), dot(b, b) + slack, dot(b, c))
  with_c = (dot(c, a), dot(c, b), dot(c, c) + slack)
  with_target = (dot(target, a), dot(target, b), dot(target, c))
  whole = determinant(with_a, with_b, with_c)
  (
    determinant(with_target, with_b, with_c) / whole,
    determinant(with_a, with_target, with_c) / whole,
    determinant(with_a, with_b, with_target) / whole,
  )
}

fn determinant(a: (F64, F64, F64), b: (F64, F64, F64), c: (F64, F64, F64)) -> F64 {
  a.0 * (b.1 * c.2 - b.2 * c.1) - a.1 * (b.0 * c.2 - b.2 * c.0) + a.2 * (b.0 * c.1 - b.1 * c.0)
}

fn mean(values: [F64]) -> F64 { math.sum(values) / F64(values.size) }

fn centered(values: [F64]) -> List<F64> {
  middle = mean(values)
  values.map(value => value - middle)
}
