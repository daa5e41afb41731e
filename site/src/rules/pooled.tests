import random
import ./chance { RoundCount }
import ./habit { Habit }
import ./player { Name }
import ./robot { Robot }

fn played(robot: Robot, rounds: RoundCount, seed: Int, name: Name = "Ann") -> Player {
  Player(name, robot.study(rounds, seed).finished)
}

fn measured(players: [Player]) -> Pooled {
  var group = Group()
  for player in players { expect group.add(player) == :added }
  measure(group) else panic("there are two players")
}

fn Pooled.pull_of(self, player: Player) -> F64 {
  @members.first_where(member => member.player == player)?.found.pull() else panic("they're in")
}

test "it takes two players" {
  var group = Group()
  expect measure(group) is none
  _ = group.add(played(Robot {}, 3, 1))
  expect measure(group) is none
}

test "a player with three rounds weighs more than a player with one" {
  seed = each(0..20)
  (ann, ben) = (played(Robot { pull: 6.0 }, 1, seed), played(Robot { pull: 2.0 }, 3, 100 + seed))
  pooled = measured([ann, ben])
  expect pooled.answer_count() == 144 and pooled.verdict() == :toward and 2.5 < pooled.pull() < 3.2
  expect 6.15 <= pooled.pull_of(ann) < 6.55 and 1.85 <= pooled.pull_of(ben) < 2.05
  expect pooled.pull_of(ben) == Robot { pull: 2.0 }.study(3, 100 + seed).findings()?.pull()
}

test "opposite habits leave nothing, since each is removed from its own player" {
  pooled = measured([
    played(Robot { habit: Habit { clockwise: 8.0 } }, 1, 1),
    played(Robot { habit: Habit { clockwise: -8.0 } }, 1, 2),
  ])
  expect pooled.members.all(member => member.found.leans.all(lean => lean.abs() < 1e-9))
  expect pooled.pull() == 0.0 and pooled.matches() == 999 and pooled.verdict() == :unclear
}

test "a pull and an equal push cancel" {
  seed = each(0..20)
  (eve, fay) = (played(Robot { pull: 5.0 }, 3, seed), played(Robot { pull: -5.0 }, 3, 100 + seed))
  pooled = measured([eve, fay])
  expect pooled.pull().abs() < 0.6 and pooled.verdict() == :unclear
  expect pooled.pull_of(eve) > 4.0 and pooled.pull_of(fay) < -4.0
}

test "the names and the order of adding change no figure" (seed: u32, rounds: [RoundCount; 4]) {
  robot = Robot { pull: 1.0, wobble: 8.0 }
  players = List.filled_by(4, at => played(robot, rounds[at], Int(seed) + at, name: "{at}"))
  var rng = random.new(seed), others = copy players
  rng.shuffle(edit others)
  renamed = List.filled_by(4, at => Player("{rng.below(3)}", others[at].rounds))
  (one, other) = (measured(players), measured(renamed))
  expect one.contest == other.contest and one.pull() == other.pull()
}

test "a group's pull stands out exactly when it's beyond the reach of chance" {
  seed = each(0..40)
  robot = Robot { pull: -2.0, wobble: 6.0 }
  pooled = measured([played(robot, 2, seed), played(robot, 1, 100 + seed)])
  expect (pooled.verdict() == :away) == (-pooled.pull() > pooled.reach_of_chance())
}

test "one round each from ten unsteady players usually shows a pull of three degrees" {
  robot = Robot { pull: 3.0, habit: Habit { square: -4.0 }, wobble: 9.0 }
  verdicts = List.filled_by(100, group => {
    measured(List.filled_by(10, at => played(robot, 1, group * 10 + at))).verdict()
  })

  expect verdicts.count(verdict => verdict == :toward) >= 85
}
