// Everything that a player has answered, which is what the page saves.
import json { Json }
import ./chance { RoundCount, most_rounds }
import ./findings { Findings }
import ./round { Round }
import ./sequence { Sequence, planned_steps }
import ./tilt { Tilt }

pub type Study { pub readonly finished: List<Round> = [], pub readonly current: Round? = none }
  // Only whole rounds are measured, since part of one has unbalanced steps.
  claim every round in @finished { round.is_finished() }
  claim if @current is some(round) { not round.is_finished() and @finished.size < most_rounds }
  claim @finished.size <= most_rounds
  claim every method { @keeps(old self) }

pub Study is Json

pub fn Study.new() -> Study { Study {} }

pub fn Study.can_begin_round(self) -> Bool { @current is none and @finished.size < most_rounds }

pub fn Study.begin_round(edit self, sequence: Sequence) {
  claim @finished == old @finished
  claim if old @current is none and old @finished.size < 3 {
    @current == some(Round { sequence })
  } else {
    @current == old @current
  }

  if @can_begin_round() { @current = Round { sequence } }
}

// Records the answer to the next feather, if there's one to answer.
pub fn Study.record(edit self, needle: Tilt) {
  // No earlier answer is ever lost or changed.
  claim @all_needles()
    == if old @current is none { old @all_needles() } else { old @all_needles() + [needle] }

  var round = @current.take() else return
  round.needles.push(needle)
  if round.is_finished() { @finished.push(round) } else { @current = round }
}

pub spec fn Study.all_needles(self) -> [Tilt] {
  @finished.flat_map(round => round.needles) + (@current?.needles else [])
}

spec fn Study.all_rounds(self) -> [Round] {
  if @current is some(round) { @finished + [round] } else { @finished }
}

// Whether all of the earlier study's answers are still here, each with its own feather.
pub fn Study.keeps(self, earlier: Study) -> Bool {
  claim if result { @all_needles().starts_with(earlier.all_needles()) }
  claim result == every i, round in earlier.all_rounds() {
    i < @all_rounds().size
      and @all_rounds()[i].sequence == round.sequence
      and @all_rounds()[i].needles.starts_with(round.needles)
  }

  if not @finished.starts_with(earlier.finished) { return false }
  begun = earlier.current else return true
  now = @finished.get(earlier.finished.size) else @current else return false
  now.sequence == begun.sequence and now.needles.starts_with(begun.needles)
}

// Takes on another copy's answers, unless that would lose some of these.
pub fn Study.update(edit self, newer: Study) {
  claim self == if newer.keeps(old self) { newer } else { old self }

  if newer.keeps(self) { self = copy newer }
}

pub fn Study.findings(self) -> Findings? {
  claim (result is none) == @finished.is_empty()

  // The verdict rests on every measured answer of every finished round, and on nothing else.
  claim if result is some(found) {
    found.rounds == @finished.size and found.answers == @finished.flat_map(round => round.answers())
  }

  // Neither direction is favored among the answers that are measured.
  claim if result is some(found) {
    every step in planned_steps {
      found.answers.count(answer => answer.gap() == step) == 3 * @finished.size
    }
  }

  rounds = try RoundCount.of(@finished.size)
  answers = @finished.flat_map(round => round.answers())
  prove every gap in planned_steps {
    answers.count(answer => answer.gap() == gap) == 3 * @finished.size
  } by {
    round.gaps_are_balanced(@finished, gap)
  }

  Findings(answers, rounds)
}
