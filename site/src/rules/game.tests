import json
import random
import ./answer { Answer }

fn sequence_of(seed: Int) -> Sequence {
  var rng = random.new(seed)
  Sequence(edit rng)
}

fn started() -> Game {
  var game = Game(Study())
  game.play(sequence_of(1), 0)
  game
}

fn pass_time(edit game: Game, ms: Size) {
  for _ in 0..ms { game.advance(1) }
}

fn answer(edit game: Game, needle: Tilt) {
  pass_time(edit game, 2600)
  game.aim(needle)
  game.seal(0)
}

fn on_show(game: Game) -> Tilt? {
  if game.scene is :playing(trial) { trial.feather } else { none }
}

fn recorded(game: Game) -> List<Tilt> { game.study.current?.needles else [] }

test "the needle can't be turned or sealed until the feather has been hidden for a while" {
  var game = started()
  pass_time(edit game, 2599)
  game.aim(40)
  game.seal(0)
  expect recorded(game).is_empty()
  game.advance(1)
  game.seal(0)
  expect recorded(game) == [0]
}

test "the feathers fall in the planned order, and then the game rests" {
  var game = started()
  for feather in sequence_of(1).tilts {
    expect on_show(game) == feather
    answer(edit game, feather)
  }

  expect game.scene == :resting and game.study.finished[0].needles == sequence_of(1).tilts
}

test "after a break the last feather falls again, and isn't recorded twice" {
  var game = started()
  answer(edit game, 11)
  answer(edit game, 22)
  game.pause()
  game.play(sequence_of(2), 0)
  expect on_show(game) == sequence_of(1).tilts[1]
  answer(edit game, 99)
  expect on_show(game) == sequence_of(1).tilts[2]
  answer(edit game, 33)
  expect recorded(game) == [11, 22, 33]
}

test "a practice feather is reviewed, and isn't recorded" {
  var game = Game(Study())
  game.practice(30, 100)
  answer(edit game, 35)
  expect game.scene is :reviewing(trial) and trial.feather == 30 and trial.needle == 35
  expect game.study == Study()
}

fn miss(edit game: Game) {
  pass_time(edit game, 2600)
  game.retry(0)
}

test "however many feathers are missed, the round ends with one answer for each" {
  var game = started()
  tilts = sequence_of(1).tilts
  for i, feather in tilts {
    for _ in 0..=i % 3 {
      miss(edit game)
      expect on_show(game) == tilts[max(i - 1, 0)] and recorded(game) == tilts[..i]
    }

    if i > 0 { answer(edit game, 99) }
    expect on_show(game) == feather
    answer(edit game, feather)
  }

  expect game.scene == :resting and game.study.finished[0].needles == tilts
}

type Step =
  | play
  | practice
  | pause
  | reload
  | retry
  | miss
  | wait(u8)
  | press(Tilt)
  | answer(Tilt)
  | ten_answers

// What a person who watched the screen would have written down.
data Notebook { last_sealed: Tilt? = none, answers: List<Answer> = [] }

fn press(edit game: Game, edit notes: Notebook, needle: Tilt) {
  if game.scene is :playing(trial) and trial.elapsed_ms >= 2600 {
    if trial.purpose == :recorded and recorded(game).size > 0 {
      previous = notes.last_sealed else panic("a measured feather followed a break or a miss")
      notes.answers.push(Answer { previous, feather: trial.feather, needle })
    }

    notes.last_sealed = trial.feather
  }

  game.aim(needle)
  game.seal(0)
}

fn retry(edit game: Game, edit notes: Notebook) {
  if game.scene is :playing(trial) and trial.elapsed_ms >= 2600 { notes.last_sealed = none }
  game.retry(0)
}

test "whatever the player does, what's measured is what they saw and answered" (steps: List<Step>) {
  var game = started(), notes = Notebook {}
  for i, step in steps {
    if step is :play | :practice | :pause | :reload { notes.last_sealed = none }
    match step {
      :play => game.play(sequence_of(i), 0)
      :practice => game.practice(30, 0)
      :pause => game.pause()
      :reload => game = Game(json.decode<Study>(json.encode(game.study)))
      :retry => retry(edit game, edit notes)
      :miss => {
        pass_time(edit game, 2600)
        retry(edit game, edit notes)
      }
      :wait(ms) => game.advance(ms)
      :press(needle) => press(edit game, edit notes, needle)
      :answer(needle) => {
        pass_time(edit game, 2600)
        press(edit game, edit notes, needle)
      }
      :ten_answers => for needle in 0..10 {
        pass_time(edit game, 2600)
        press(edit game, edit notes, Tilt(needle))
      }
    }

    measured = game.study.finished.flat_map(round => round.answers())
    expect measured + (game.study.current?.answers() else []) == notes.answers
  }
}
