import random
import ./robot { Robot }
import ./round { Round }

// Rounds with the same number have the same feathers. An altered one has another last answer.
fn numbered(number: Int, is_altered: Bool = false) -> Round {
  var rng = random.new(number)
  var round = Robot { wobble: 5.0 }.play(edit rng)
  if is_altered { round.needles[36] = (round.needles[36] + 1) % 360 }
  round
}

fn named(name: Name, numbers: [Int]) -> Player { Player(name, numbers.map(n => numbered(n))) }

fn listing(group: Group) -> List<Text> { group.players.map(p => "{p.name} {p.rounds.size}") }

test "a later copy replaces a player, and an equal or earlier one changes nothing" {
  var group = Group()
  expect group.add(named("Ann", [1])) == :added
  expect group.add(named("Someone", [1])) == :already_in("Ann")
  expect group.add(named("Annie", [1, 2])) == :replaced("Ann")
  expect group.add(named("Ann", [1])) == :already_in("Annie")
  expect listing(group) == ["Annie 2"]
  expect group.add(named("Annie", [3])) == :added and listing(group) == ["Annie 2", "Annie 1"]
}

test "any other overlap is refused" {
  var group = Group()
  _ = group.add(named("Ann", [1, 2]))
  _ = group.add(named("Ben", [3]))
  before = copy group
  overlapping: List<List<Int>> = [[2], [2, 1], [1, 4], [4, 1, 2], [3, 1]]
  for numbers in overlapping { expect group.add(named("Cal", numbers)) == :overlaps("Ann") }

  expect group.add(Player("Ann", [numbered(1), numbered(2, is_altered: true)])) == :overlaps("Ann")
  expect group.add(named("Ann", [1, 2, 3])) == :overlaps("Ben")
  expect group == before
}

test "a full group takes a listed player's later rounds, but no new player" {
  var group = Group()
  for number in 0..100 { expect group.add(named("Player", [number])) == :added }
  expect group.add(named("New", [100])) == :full
  expect group.add(named("Later", [7, 100])) == :replaced("Player")
  expect group.add(named("Again", [8])) == :already_in("Player") and group.players.size == 100
}

test "removing a player leaves their namesake, and finds them after they've added a round" {
  var group = Group()
  _ = group.add(named("Ann", [1]))
  _ = group.add(named("Ann", [2, 3]))
  group.remove(named("Ann", [2]))
  expect group.players == [named("Ann", [1])]
}

test "a saved group reads back, unless it has a round twice, part of one, or 101 players" {
  texts = List.filled_by(101, number => json.encode(named("Ann", [number])))
  expect saved(texts[..100])?.players.size == 100 and saved(texts) is none
  expect saved([texts[1], json.encode(named("Ben", [2, 1]))]) is none
  expect saved([texts[1].replace("[{numbered(1).needles[0]},", "[")]) is none
}

fn saved(players: [Text]) -> Group? {
  json.try_decode<Group>(`{"players":[` + players.join(",") + `]}`)
}

// README.md's "No round counts twice", on rounds that are written as a digit, with a ' after one
// that's altered.
fn plainly_added(listed: [Text], file: Text) -> List<Text> {
  others = listed.filter(rounds => not (file + " ").starts_with(rounds + " "))
  is_clear = others.all(rounds => not rounds.bytes.any(c => c.is_digit() and file.bytes.has(c)))
  if not is_clear { return listed }
  if others.size == listed.size { return listed + [file] }
  listed.map(rounds => if others.has(rounds) { rounds } else { file })
}

type Few = Int where 0 <= it <= 5

test "any run of files leaves the group that the plain rules give" (
  files: List<List<(Few, Bool)>>,
) {
  var group = Group(), plain = List<Text>()
  for file in files {
    // Half of the numbers are never altered, so that copies often match.
    drawn = file.first_items(3).map(((number, is_altered)) => (number, is_altered and number < 3))
    rounds = drawn.map(((number, is_altered)) => numbered(number, is_altered: is_altered))
    player = Player("Ann", rounds) catch _ { continue }
    _ = group.add(player)
    words = drawn.map(((number, is_altered)) => "{number}{if is_altered { "'" } else { "" }}")
    plain = plainly_added(plain, words.join(" "))
    expect group.players.map(listed => listed.rounds) == plain.map(text => {
      text.words().list().map(word => numbered(word[0] - '0', is_altered: word.size == 2))
    })
  }
}
