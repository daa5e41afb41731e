// A player's habit is the part of their misses that depends only on the feather's own tilt. It
// could pass for a pull, since a feather far from upright often follows one that was nearer.
import math { dot }
import ./tilt { Tilt, radians }

// Each part is in degrees, at the tilt where it's strongest.
pub data Habit {
  // Leans every answer clockwise, or counterclockwise if it's negative.
  clockwise: F64 = 0.0,
  // Leans answers toward upright, or toward level if it's negative.
  upright: F64 = 0.0,
  // Leans answers toward the nearer of upright and level, or toward the diagonals if it's negative.
  square: F64 = 0.0,
}

fn toward_upright(tilt: Tilt) -> F64 { -radians(2 * tilt).sin() }
fn toward_square(tilt: Tilt) -> F64 { -radians(4 * tilt).sin() }

// The miss that this habit alone would give.
pub fn Habit.miss_at(self, tilt: Tilt) -> F64 {
  @clockwise + @upright * toward_upright(tilt) + @square * toward_square(tilt)
}

// Finds the habit that best explains the misses, by least squares.
pub fn fit(tilts: [Tilt], misses: [F64]) -> Habit {
  require tilts.size == misses.size and tilts.size > 0

  uprights = tilts.map(tilt => toward_upright(tilt))
  squares = tilts.map(tilt => toward_square(tilt))
  (upright, square) = best_mix(centered(uprights), centered(squares), centered(misses))
  clockwise = mean(misses) - upright * mean(uprights) - square * mean(squares)
  Habit { clockwise, upright, square }
}

// What's left of each miss once the habit has been taken out.
pub fn remove(tilts: [Tilt], misses: [F64]) -> List<F64> {
  habit = fit(tilts, misses)
  List.filled_by(misses.size, i => misses[i] - habit.miss_at(tilts[i]))
}

// How much of `a` and of `b` add up to the nearest thing to `target`.
fn best_mix(a: [F64], b: [F64], target: [F64]) -> (F64, F64) {
  // This keeps the determinant above zero when the tilts are too alike to tell `a` from `b`.
  slack = 1e-6
  (aa, ab, bb) = (dot(a, a) + slack, dot(a, b), dot(b, b) + slack)
  (along_a, along_b) = (dot(a, target), dot(b, target))
  determinant = aa * bb - ab * ab
  ((along_a * bb - along_b * ab) / determinant, (along_b * aa - along_a * ab) / determinant)
}

fn mean(values: [F64]) -> F64 { math.sum(values) / F64(values.size) }

fn centered(values: [F64]) -> List<F64> {
  middle = mean(values)
  values.map(value => value - middle)
}
