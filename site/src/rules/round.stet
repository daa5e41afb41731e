import json { Json }
import ./answer { Answer }
import ./sequence { Sequence, feathers_in_round }
import ./tilt { Tilt }

// A sequence of feathers, and where the needle was left for each of those that have been answered.
pub data Round { sequence: Sequence, needles: List<Tilt> = [] }
  where needles.size <= feathers_in_round

pub Round is Json

pub fn Round.is_finished(self) -> Bool { @needles.size == feathers_in_round }

pub fn Round.next_feather(self) -> Tilt {
  require not @is_finished()

  @sequence.tilts[@needles.size]
}

pub fn Round.last_answered(self) -> Tilt? {
  if @needles.is_empty() { none } else { @sequence.tilts[@needles.size - 1] }
}

// The first feather has none before it, so it gives no answer to measure.
pub fn Round.answers(self) -> List<Answer> {
  claim result.size == max(@needles.size - 1, 0)
  claim every i, answer in result {
    answer.previous == @sequence.tilts[i]
      and answer.feather == @sequence.tilts[i + 1]
      and answer.needle == @needles[i + 1]
  }

  tilts = @sequence.tilts
  List.filled_by(max(@needles.size - 1, 0), i => Answer {
    previous: tilts[i],
    feather: tilts[i + 1],
    needle: @needles[i + 1],
  })
}
