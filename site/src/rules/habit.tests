import random
import ./sequence { Sequence }

type Degrees = Int where -10 <= it <= 10

test "each part of a habit leans the way that its name says" {
  expect Habit { clockwise: 2.0 }.miss_at(70) == 2.0
  expect Habit { upright: 6.0 }.miss_at(45).is_near(-6.0, 1e-9)
  expect Habit { upright: 6.0 }.miss_at(135).is_near(6.0, 1e-9)
  expect Habit { square: 4.0 }.miss_at(20) < -3.9 and Habit { square: 4.0 }.miss_at(70) > 3.9
  expect Habit { tip_up: 5.0 }.miss_at(90).is_near(-5.0, 1e-9)
  expect Habit { tip_up: 5.0 }.miss_at(270).is_near(5.0, 1e-9)
}

test "a habit is found, and nothing is left of it" (
  seed: u32,
  a: Degrees,
  b: Degrees,
  c: Degrees,
  d: Degrees,
) {
  var rng = random.new(seed)
  tilts = Sequence(edit rng).tilts
  habit = Habit { clockwise: F64(a), upright: F64(b), square: F64(c), tip_up: F64(d) }
  misses = tilts.map(tilt => habit.miss_at(tilt))

  found = fit(tilts, misses)
  expect found.clockwise.is_near(habit.clockwise, 0.001)
  expect found.upright.is_near(habit.upright, 0.001)
  expect found.square.is_near(habit.square, 0.001)
  expect found.tip_up.is_near(habit.tip_up, 0.001)
  expect remove(tilts, misses).all(left => left.abs() < 0.001)
}

test "feathers that all lie alike leave the misses around their mean" {
  left = remove([30, 30, 30], [1.0, 2.0, 6.0])
  expect left[0].is_near(-2.0, 0.001) and left[1].is_near(-1.0, 0.001)
  expect left[2].is_near(3.0, 0.001)
}

test "a feather that's turned end for end has a habit of its own" {
  left = remove([30, 30, 210], [1.0, 2.0, 6.0])
  expect left[0].is_near(-0.5, 0.001) and left[1].is_near(0.5, 0.001)
  expect left[2].is_near(0.0, 0.001)
}
