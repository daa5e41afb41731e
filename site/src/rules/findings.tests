import random
import ./robot { Robot }
import ./sequence { Sequence }
import ./study { Study }
import ./tilt { radians }

fn findings_for(robot: Robot, seed: Int, rounds: RoundCount = 1) -> Findings {
  var rng = random.stream(7, seed), study = Study()
  for _ in 0..rounds {
    round = robot.play(edit rng)
    study.begin_round(round.sequence)
    for needle in round.needles { study.record(needle) }
  }

  study.findings() else panic("a round is finished")
}

fn count_players(players: Size, is_counted: fn(Int) -> Bool) -> Int {
  List.filled_by(players, seed => seed).count(seed => is_counted(seed))
}

expect tug(25) == 1.0 and tug(-25) == -1.0 and tug(0) == 0.0 and tug(75).is_near(0.0549, 0.0001)

test "perfect answers show nothing" {
  found = findings_for(Robot {}, 0)
  expect found.pull() == 0.0 and found.matches() == 999 and found.verdict() == :unclear
}

test "leans of 4, 6, 6, 4, 1 and 0 degrees fit a curve 6.32 degrees high" {
  expect findings_for(Robot { pull: 6.0 }, 0).pull().is_near(6.32, 0.01)
}

test "a pull or a push is measured at its true size, beneath any habit" {
  planted = each(-14.0, -6.0, 6.0, 14.0)
  liking =
    each(Habit {}, Habit { upright: 12.0 }, Habit { clockwise: 5.0, upright: -8.0, square: 7.0 })
  found = findings_for(Robot { pull: planted, habit: liking }, each(0..10))

  // The robot rounds each answer to a whole degree, and they may all round the same way.
  expect found.pull().is_near(planted, 0.5)
  expect found.verdict() == if planted > 0.0 { :toward } else { :away }
}

test "a strong habit alone leaves no pull" {
  liking = each(Habit { upright: 20.0 }, Habit { upright: -20.0 }, Habit { square: 15.0 })
  expect findings_for(Robot { habit: liking }, each(0..20)).pull().abs() < 0.3
}

test "nor does remembering every feather with its tip nearer the top" {
  var rng = random.new(each(0..20)), study = Study()
  sequence = Sequence(edit rng)
  study.begin_round(sequence)
  for feather in sequence.tilts {
    lift = (-10.0 * radians(feather).sin()).round().to_int() else panic("a miss is finite")
    study.record((feather + lift).floor_mod(360))
  }

  found = study.findings() else panic("a round is finished")
  expect found.pull().abs() < 0.3
}

test "a pull stands out exactly when it's beyond the reach of chance" {
  found = findings_for(Robot { pull: 3.0, wobble: 6.0 }, each(0..40), rounds: each(1, 2))
  expect (found.verdict() != :unclear) == (found.pull().abs() > found.reach_of_chance())
}

test "three rounds find a pull of three degrees in most unsteady players" {
  robot = Robot { pull: 3.0, habit: Habit { square: -4.0 }, wobble: 7.0 }
  expect count_players(60, seed => findings_for(robot, seed, rounds: 3).verdict() == :toward) > 30
}

test "a player's own shuffles are those that their saved study has always had" {
  matches =
    [1, 2, 3].map(rounds => findings_for(Robot { wobble: 6.0 }, 0, rounds: rounds).matches())
  expect matches == [719, 364, 420]
}
