import json { Json }
import ./answer { Answer }
import ./sequence { Sequence, feathers_in_round, planned_steps, steps_of }
import ./tilt { Tilt, Turn }

// A sequence of feathers, and where the needle was left for each of those that have been answered.
pub data Round { sequence: Sequence, needles: List<Tilt> = [] }
  where needles.size <= feathers_in_round

pub Round is Json

pub fn Round.is_finished(self) -> Bool { @needles.size == feathers_in_round }

pub fn Round.next_feather(self) -> Tilt {
  require not @is_finished()

  @sequence.tilts[@needles.size]
}

pub fn Round.last_answered(self) -> Tilt? {
  if @needles.is_empty() { none } else { @sequence.tilts[@needles.size - 1] }
}

// The first feather has none before it, so it gives no answer to measure.
pub fn Round.answers(self) -> List<Answer> {
  claim result.size == max(@needles.size - 1, 0)
  claim every i, answer in result {
    answer.previous == @sequence.tilts[i]
      and answer.feather == @sequence.tilts[i + 1]
      and answer.needle == @needles[i + 1]
  }

  tilts = @sequence.tilts
  List.filled_by(max(@needles.size - 1, 0), i => Answer {
    previous: tilts[i],
    feather: tilts[i + 1],
    needle: @needles[i + 1],
  })
}

pub proof fn gaps_are_balanced(rounds: [Round], gap: Int) {
  require planned_steps.has(gap) and every round in rounds { round.is_finished() }
  claim rounds.flat_map(round => round.answers()).count(answer => answer.gap() == gap)
    == 3 * rounds.size

  if rounds.size > 0 {
    gaps_are_balanced(rounds[..rounds.size - 1], gap)
    one_round_is_balanced(rounds[rounds.size - 1], gap)
  }
}

// A gap is a step seen from its other end, so a whole round's gaps are balanced as its steps are.
proof fn one_round_is_balanced(round: Round, gap: Int) {
  require round.is_finished() and planned_steps.has(gap)
  claim round.answers().count(answer => answer.gap() == gap) == 3

  steps = steps_of(round.sequence.tilts)
  prove planned_steps.has(-gap)
  prove steps.count(step => step == -gap) == 3
  gaps_mirror_steps(round.answers(), steps, gap)
}

proof fn gaps_mirror_steps(answers: [Answer], steps: [Turn], gap: Int) {
  require answers.size == steps.size and every i, answer in answers { answer.gap() == -steps[i] }
  claim answers.count(answer => answer.gap() == gap) == steps.count(step => step == -gap)

  if answers.size > 0 { gaps_mirror_steps(answers[1..], steps[1..], gap) }
}
