// One player's finished rounds under a name, and the file that carries them to a group.
import json { Json }
import unicode
import ./chance { most_rounds }
import ./round { Round }
import ./sequence { feathers_in_round }
import ./tilt { Tilt }

pub const longest_name = 30

pub type Name = Text where 1 <= it.char_count() <= longest_name

pub type Player { pub readonly name: Name, pub readonly rounds: List<Round> }
  claim 1 <= @rounds.size <= most_rounds
  claim every round in @rounds { round.is_finished() }
  claim not has_repeat(@rounds)

pub Player is Json

// Why some answers can't stand as a player's. Rounds are numbered from 1.
pub type Flaw =
  | unreadable
  | bad_name
  | no_rounds
  | too_many_rounds
  | unbalanced(round: Int)
  | not_whole(round: Int, answers: Int)
  | repeated_round

// A file as it's written, which is read this loosely so that a refusal can say what's wrong.
data Sheet { name: Text, rounds: List<SheetRound> }
data SheetRound { feathers: List<Tilt>, needles: List<Tilt> }

Sheet is Json { is_saved = true }

pub fn name_from(typed: Str) -> Name? {
  spec trimmed = unicode.trim(typed)
  claim if 1 <= trimmed.char_count() <= 30 { result == trimmed } else { result is none }

  Name.of(unicode.trim(typed))
}

fn has_repeat(rounds: [Round]) -> Bool {
  claim (not result) == every i in 0..rounds.size {
    every j in 0..i { rounds[j].sequence.tilts != rounds[i].sequence.tilts }
  }

  any later in 0..rounds.size {
    any earlier in 0..later { rounds[earlier].sequence == rounds[later].sequence }
  }
}

pub fn Player.new(name: Name, rounds: [Round]) -> Player {
  claim succeeds
    == (1 <= rounds.size <= 3 and rounds.all(r => r.is_finished()) and not has_repeat(rounds))
  claim if succeeds { result.name == name and result.rounds == rounds }

  if rounds.is_empty() { fail Flaw.no_rounds }
  if rounds.size > most_rounds { fail Flaw.too_many_rounds }
  if rounds.find_where(round => not round.is_finished()) is some(at) {
    fail Flaw.not_whole(round: at + 1, answers: rounds[at].needles.size)
  }

  if has_repeat(rounds) { fail Flaw.repeated_round }
  Player { name, rounds }
}

// The first round's feathers, which stay the same as rounds are added, and which nobody else in a
// group has.
pub fn Player.id(self) -> [Tilt] { @rounds[0].sequence.tilts }

pub fn file_text(name: Name, rounds: [Round]) -> Text {
  claim json.try_decode<Sheet>(result) == Sheet { name, rounds: rounds.map(written) }

  json.encode(Sheet { name, rounds: rounds.map(written) })
}

fn written(round: Round) -> SheetRound {
  SheetRound { feathers: round.sequence.tilts, needles: round.needles }
}

pub fn read_file(text: Str) -> Player {
  // A file's answers are taken as they stand, each with its own feather.
  claim if succeeds {
    json.try_decode<Sheet>(text) is some(sheet) and result.rounds.map(written) == sheet.rounds
  }

  sheet = json.try_decode<Sheet>(text) else fail Flaw.unreadable
  name = name_from(sheet.name) else fail Flaw.bad_name
  var rounds = List<Round>()
  for at, given in sheet.rounds {
    if given.needles.size != feathers_in_round {
      fail Flaw.not_whole(round: at + 1, answers: given.needles.size)
    }

    balanced = sequence.from_tilts(given.feathers) else fail Flaw.unbalanced(round: at + 1)
    rounds.push(Round { sequence: balanced, needles: given.needles })
  }

  Player(name, rounds)
}
