import ./tilt { Tilt, Turn, turn_between }

// A larger miss than this is probably a blink. Dropping it would unbalance the steps, so it's
// counted as a miss of this size.
pub const largest_counted_miss = 30

// Where the needle was left for one feather. `previous` is the feather that fell before it.
pub data Answer { previous: Tilt, feather: Tilt, needle: Tilt }

// How far clockwise of the feather the needle was left.
pub fn Answer.miss(self) -> Turn {
  claim (@feather + result - @needle).floor_mod(180) == 0

  turn_between(@feather, @needle)
}

pub fn Answer.counted_miss(self) -> F64 {
  claim if -30 <= @miss() <= 30 { identical(result, F64(@miss())) }
  claim if @miss() > 30 { result == 30.0 }
  claim if @miss() < -30 { result == -30.0 }

  F64(@miss().clamp(-largest_counted_miss, largest_counted_miss))
}

// How far clockwise of the feather the previous one lay. A miss of the same sign leans toward it.
pub fn Answer.gap(self) -> Turn {
  claim (@feather + result - @previous).floor_mod(180) == 0

  turn_between(@feather, @previous)
}

pub type Leaning = toward | away

// Which way the needle missed, as seen from the feather before. It's none for an exact answer.
pub fn Answer.leaning(self) -> Leaning? {
  if @miss() == 0 { none } else if @miss() * @gap() > 0 { :toward } else { :away }
}

expect Answer { previous: 20, feather: 350, needle: 174 }.miss() == 4
expect Answer { previous: 20, feather: 350, needle: 174 }.gap() == 30
expect Answer { previous: 20, feather: 350, needle: 280 }.counted_miss() == -30.0
