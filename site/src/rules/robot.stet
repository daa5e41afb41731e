// A made-up player whose pull and habit are known, for the page's example and for tests.
import random { Rng }
import ./chance { RoundCount }
import ./findings { tug }
import ./habit { Habit }
import ./round { Round }
import ./sequence { Sequence }
import ./study { Study }
import ./tilt { Tilt, turn_between }

// `wobble` is the standard deviation of its random misses, in degrees.
pub data Robot { pull: F64 = 0.0, habit: Habit = Habit {}, wobble: F64 = 0.0 }

pub fn Robot.play(self, edit rng: Rng) -> Round {
  sequence = Sequence(edit rng)
  var needles = List<Tilt>(), previous = sequence.tilts[0]
  for feather in sequence.tilts {
    pulled = @pull * tug(turn_between(feather, previous))
    miss = pulled + @habit.miss_at(feather) + @wobble * rng.normal()
    needles.push((feather + miss.round().to_int_clamped(-90, 90)).floor_mod(360))
    previous = feather
  }

  Round { sequence, needles }
}

pub fn Robot.study(self, rounds: RoundCount, seed: Int) -> Study {
  var rng = random.new(seed), study = Study()
  for _ in 0..rounds {
    round = @play(edit rng)
    study.begin_round(round.sequence)
    for needle in round.needles { study.record(needle) }
  }

  study
}

// Its pull is stronger than most people's, so that the example has a curve to show.
pub fn example() -> Study {
  Robot { pull: 5.0, habit: Habit { upright: 3.0, square: -3.0 }, wobble: 5.0 }.study(1, 1)
}
