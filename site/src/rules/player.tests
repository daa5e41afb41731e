import random
import ./chance { RoundCount }
import ./robot { Robot }

fn played(count: Size, seed: Int = 1) -> List<Round> {
  var rng = random.new(seed)
  List.filled_by(count, _ => Robot { wobble: 20.0 }.play(edit rng))
}

fn read_sheet(rounds: [SheetRound], name: Str = "Ann") -> Player {
  read_file(json.encode(Sheet { name, rounds }))
}

test "a name has 1 to 30 characters once it's trimmed" {
  expect name_from("  Ann ") == "Ann" and name_from("\u{3000}A B\u{a0}") == "A B"
  expect name_from(each("", "   ", "\u{a0}\t", "x".repeat(31))) is none
  longest = each("x", "é", "🪶").repeat(30)
  expect name_from(" {longest} ") == longest
}

test "a file reads back as it was saved" (typed: Text, count: RoundCount, seed: u8) {
  name = name_from(typed) else return
  read = read_file(file_text(name, played(count, seed: seed)))
  expect read.name == name and read.rounds == played(count, seed: seed)
}

test "a file that isn't a player's answers can't be read" {
  whole = file_text("Ann", played(1))
  text = each(
    "",
    "\{}",
    "[]",
    whole.first_bytes(200),
    whole.replace(`"needles":[`, `"needles":[360,`),
    whole.replace(`"feathers":[`, `"feathers":[-1,`),
  )
  expect read_file(text) fails Flaw.unreadable
}

test "a file's name is held to the same rule as a typed one" {
  rounds = played(1).map(written)
  expect read_sheet(rounds, name: " Ann ").name == "Ann"
  expect read_sheet(rounds, name: each(" ", "x".repeat(31))) fails Flaw.bad_name
}

test "a file has one to three rounds, which all differ" {
  rounds = played(4).map(written)
  expect read_sheet([]) fails Flaw.no_rounds
  expect read_sheet(rounds) fails Flaw.too_many_rounds

  // The same feathers are the same round, whatever the answers.
  again = SheetRound { ..rounds[0], needles: rounds[2].needles }
  expect read_sheet([rounds[0], rounds[1], again]) fails Flaw.repeated_round
}

test "a round with too few answers or too many is refused" {
  count = each(0, 36, 38)
  var rounds = played(2).map(written)
  rounds[1].needles = List.filled(count, 0)
  expect read_sheet(rounds) fails Flaw.not_whole(round: 2, answers: count)
}

test "a round is refused if any feather is moved by a degree, or its steps are uneven" {
  var rounds = played(2).map(written)
  edit feathers = rounds[1].feathers
  match each(0..40) {
    37 => feathers.truncate(36)
    38 => feathers.push((feathers[36] + 10) % 360)
    39 => feathers = List.filled_by(37, i => Tilt(i * 10 % 360))
    at => feathers[at] = (feathers[at] + 1) % 360
  }

  expect read_sheet(rounds) fails Flaw.unbalanced(round: 2)
}
