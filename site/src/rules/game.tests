import random

fn sequence_of(seed: Int) -> Sequence {
  var rng = random.new(seed)
  Sequence(edit rng)
}

fn started() -> Game {
  var game = Game(Study())
  game.play(sequence_of(1), 0)
  game
}

fn pass_time(edit game: Game, ms: Size) {
  for _ in 0..ms { game.advance(1) }
}

fn answer(edit game: Game, needle: Tilt) {
  pass_time(edit game, 2600)
  game.aim(needle)
  game.seal(0)
}

fn on_show(game: Game) -> Tilt? {
  if game.scene is :playing(trial) { trial.feather } else { none }
}

fn recorded(game: Game) -> List<Tilt> { game.study.current?.needles else [] }

test "the needle can't be turned or sealed until the feather has been hidden for a while" {
  var game = started()
  pass_time(edit game, 2599)
  game.aim(40)
  game.seal(0)
  expect recorded(game).is_empty()
  game.advance(1)
  game.seal(0)
  expect recorded(game) == [0]
}

test "the feathers fall in the planned order, and then the game rests" {
  var game = started()
  for feather in sequence_of(1).tilts {
    expect on_show(game) == feather
    answer(edit game, feather)
  }

  expect game.scene == :resting and game.study.finished[0].needles == sequence_of(1).tilts
}

test "after a break the last feather falls again, and isn't recorded twice" {
  var game = started()
  answer(edit game, 11)
  answer(edit game, 22)
  game.pause()
  game.play(sequence_of(2), 0)
  expect on_show(game) == sequence_of(1).tilts[1]
  answer(edit game, 99)
  expect on_show(game) == sequence_of(1).tilts[2]
  answer(edit game, 33)
  expect recorded(game) == [11, 22, 33]
}

test "a practice feather is reviewed, and isn't recorded" {
  var game = Game(Study())
  game.practice(30, 100)
  answer(edit game, 35)
  expect game.scene is :reviewing(trial) and trial.feather == 30 and trial.needle == 35
  expect game.study == Study()
}
