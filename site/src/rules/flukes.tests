// How often luck fools the page. These players have no pull, and look at the verdict after each of
// three rounds, through the same `Study.findings` that the page shows.
import random { Rng }
import ./group { Group }
import ./habit { Habit }
import ./player { Player }
import ./pooled
import ./round { Round }
import ./sequence { Sequence }
import ./study { Study }
import ./tilt { Tilt, radians, turn_between }

// The fit matches only `fitted` and `lifts_the_tip` exactly.
type HabitKind =
  | fitted
  | snaps_to_upright_or_level
  | snaps_to_eighths
  | shuns_upright_and_level
  | likes_one_diagonal
  | lifts_the_tip
  | unsteady_on_diagonals
  | drifts
  | blinks
  | guesses

fn HabitKind.miss(self, feather: Tilt, index: Int, edit rng: Rng) -> F64 {
  wobble = rng.normal()
  off_square = F64((feather + 45) % 90 - 45)
  match self {
    :fitted => Habit { clockwise: 2.0, upright: 6.0, square: -5.0 }.miss_at(feather) + 8.0 * wobble
    :snaps_to_upright_or_level => -off_square
    :snaps_to_eighths => F64(22 - (feather + 22) % 45) + 2.0 * wobble
    :shuns_upright_and_level => off_square * (-off_square * off_square / 200.0).exp() + wobble
    :likes_one_diagonal => 0.2 * F64(turn_between(feather, 45)) + 4.0 * wobble
    :lifts_the_tip => -6.0 * radians(feather).sin() + 6.0 * wobble
    :unsteady_on_diagonals => 0.3 * off_square.abs() * wobble
    :drifts => 0.5 * F64(index - 18) + 4.0 * wobble
    :blinks => if rng.chance(0.1) { F64(rng.below(180)) } else { 4.0 * wobble }
    :guesses => F64(rng.below(180))
  }
}

fn is_fooled(edit rng: Rng, miss_at: fn(Tilt, Int, edit Rng) -> F64) -> Bool {
  var study = Study()
  for _ in 0..3 {
    sequence = Sequence(edit rng)
    study.begin_round(sequence)
    for index, feather in sequence.tilts {
      miss = miss_at(feather, index, edit rng).round().to_int() else panic("a miss is finite")
      study.record((feather + miss).floor_mod(360))
    }

    found = study.findings() else panic("a round is finished")
    if found.verdict() != :unclear { return true }
  }

  false
}

// The true share is about 4%, so it takes this many players to tell it from 5%.
test "of 2,000 players with any one kind of habit, at most 5% are told of a pull" {
  set_time_limit(300s)
  kind = each(HabitKind.all)
  fooled = List.filled_by(2000, seed => seed).count(seed => {
    var rng = random.stream(Int(kind), seed)
    is_fooled(edit rng, (feather, index, edit luck) => kind.miss(feather, index, edit luck))
  })

  expect fooled <= 100
}

// Any habit at all is a sum of waves around the circle of tilts. These players have just one wave,
// which starts anywhere, and no unsteadiness to hide it.
test "of 5,000 players whose misses follow any one wave of tilt, at most 5% are told of a pull" {
  set_time_limit(300s)
  crests = each(1..=8)
  fooled = List.filled_by(5000, seed => seed).count(seed => {
    var rng = random.stream(100 + crests, seed)
    start = rng.below(360)
    is_fooled(edit rng, (feather, _, edit _) => 10.0 * radians(crests * feather + start).sin())
  })

  expect fooled <= 250
}

// A group looks once. `miss_at` is also given the player's place in the group.
fn is_group_fooled(
  edit rng: Rng,
  rounds_of_each: [Int],
  miss_at: fn(Int, Tilt, Int, edit Rng) -> F64,
) -> Bool {
  var group = Group()
  for place, count in rounds_of_each {
    rounds = List.filled_by(count, _ => {
      sequence = Sequence(edit rng)
      needles = List.filled_by(37, index => {
        feather = sequence.tilts[index]
        miss = miss_at(place, feather, index, edit rng).round().to_int() else panic("it's finite")
        Tilt((feather + miss).floor_mod(360))
      })

      Round { sequence, needles }
    })

    expect group.add(Player("Ann", rounds)) == :added
  }

  found = pooled.measure(group) else panic("there are two players")
  found.verdict() != :unclear
}

test "of 1,000 groups whose players' habits and rounds all differ, at most 5% are told of a pull" {
  set_time_limit(300s)
  size = each(2, 10, 30)
  fooled = List.filled_by(1000, seed => seed).count(seed => {
    var rng = random.stream(200 + size, seed)
    kinds = List.filled_by(size, _ => HabitKind.all[rng.below(HabitKind.all.size)])
    is_group_fooled(
      edit rng,
      List.filled_by(size, _ => rng.between(1, 3)),
      (place, feather, index, edit luck) => { kinds[place].miss(feather, index, edit luck) },
    )
  })

  expect fooled <= 50
}

// What the fit leaves of a shared habit adds up over a group. This wave is the only one that leaves
// much, and it leaves most when there are many players, each with one round and no unsteadiness.
// Its true share is a little over 4%, and 2,000 groups are too few to tell that from 5%.
test "of 4,000 full groups that share the worst habit, at most 5% are told of a pull" {
  set_time_limit(900s)
  fooled = List.filled_by(4000, seed => seed).count(seed => {
    var rng = random.stream(300, seed)
    is_group_fooled(edit rng, List.filled(100, 1), (_, feather, _, edit _) => {
      10.0 * radians(8 * feather).sin()
    })
  })

  expect fooled <= 200
}
