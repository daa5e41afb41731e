import random
import ./robot { Robot }
import ./sequence { planned_steps }

fn any_sequence() -> Sequence {
  var rng = random.new(3)
  Sequence(edit rng)
}

test "a round is measured only once its last feather is answered" {
  var study = Study()
  study.begin_round(any_sequence())
  for _ in 0..36 { study.record(0) }
  expect study.findings() is none
  study.record(0)
  expect study.findings()?.answers.size == 36 and study.current is none
}

test "the measured answers stay balanced while another round is under way" {
  var study = Robot { wobble: 5.0 }.study(2, 1)
  study.begin_round(any_sequence())
  for _ in 0..10 { study.record(0) }
  found = study.findings() else panic("two rounds are finished")
  expect found.rounds == 2 and found.answers.size == 72
  for step in planned_steps {
    expect found.answers.count(answer => answer.gap() == step) == 6
  }
}

test "every finished round is measured, with the allowance for that many" {
  rounds: RoundCount = each(1, 2, 3)
  study = Robot { wobble: 5.0 }.study(rounds, 1)
  found = study.findings() else panic("a round is finished")
  expect found.rounds == rounds
  expect found.answers.map(answer => answer.needle)
    == study.finished.flat_map(round => round.needles[1..].list())
}

test "there's no fourth round" {
  var study = Robot {}.study(3, 1)
  study.begin_round(any_sequence())
  expect study.current is none and not study.can_begin_round()
}

fn study_of(needles: [Tilt], sequence: Sequence = any_sequence()) -> Study {
  var study = Study()
  for needle in needles {
    study.begin_round(sequence)
    study.record(needle)
  }

  study
}

test "a study keeps what it has gone on from, and not what it has yet to reach" {
  sizes = [0, 1, 36, 37, 38, 74, 110, 111]
  (earlier, later) = (each(sizes), each(sizes))
  needles: List<Tilt> = List.filled_by(111, i => Tilt(i))
  expect study_of(needles[..later]).keeps(study_of(needles[..earlier])) == (later >= earlier)
}

test "nor does it keep an answer that has changed, or that was to another feather" {
  size = each(2, 37, 40)
  needles: List<Tilt> = List.filled_by(80, i => Tilt(i))
  var changed = copy needles
  changed[size - 1] = 200
  expect not study_of(changed).keeps(study_of(needles[..size]))

  var rng = random.new(4)
  expect not study_of(needles, sequence: Sequence(edit rng)).keeps(study_of(needles[..size]))
}

test "a saved study reads back, unless its sequence has been unbalanced" {
  study = Robot { wobble: 5.0 }.study(1, 1)
  text = json.encode(study)
  expect json.try_decode<Study>(text) == study

  first = study.finished[0].sequence.tilts[0]
  damaged = text.replace("\"tilts\":[{first},", "\"tilts\":[{(first + 1) % 360},")
  expect damaged != text and json.try_decode<Study>(damaged) is none
}

// A round with this many answers, as it's saved.
fn round_text(answers: Size, needle: Int = 0) -> Text {
  needles = json.encode(List.filled(answers, needle))
  `{"sequence":` + json.encode(any_sequence()) + `,"needles":` + needles + `}`
}

fn reads_back(finished: [Text], current: Str = "null") -> Bool {
  text = `{"finished":[` + finished.join(",") + `],"current":` + current + `}`
  json.try_decode<Study>(text) is not none
}

test "a saved study is refused if it has a part round among the finished, or too much" {
  whole = round_text(37)
  expect reads_back([whole, whole, whole]) and reads_back([whole, whole], current: round_text(36))

  expect not reads_back([round_text(36)]) and not reads_back([round_text(38)])
  expect not reads_back([whole, whole, whole, whole])
  expect not reads_back([whole, whole, whole], current: round_text(0))
  expect not reads_back([], current: whole)
  expect not reads_back([round_text(37, needle: 360)])
}
