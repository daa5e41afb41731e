// The players whose answers are to be measured together, which is what the page saves of a group.
import json { Json }
import ./player { Name, Player }

pub const most_players = 100

pub type Group { pub readonly players: List<Player> = [] }
  claim @players.size <= most_players
  // No round counts twice. A Player's own claims say the same of one player's rounds.
  // allow(slow-guard): a group has 100 players at most.
  claim every later in 0..@players.size {
    every earlier in 0..later { not share_a_round(@players[earlier], @players[later]) }
  }

pub Group is Json

// What came of adding a player. Each name is that of someone who was already listed.
pub type Admission = added | replaced(Name) | already_in(Name) | overlaps(Name) | full

// Rounds with the same feathers in the same order are the same round, whatever their answers.
fn share_a_round(one: Player, other: Player) -> Bool {
  claim result == any mine in one.rounds {
    any theirs in other.rounds { mine.sequence.tilts == theirs.sequence.tilts }
  }

  one.rounds.any(mine => other.rounds.any(theirs => mine.sequence == theirs.sequence))
}

pub fn Group.new() -> Group {
  claim result.players.is_empty()

  Group {}
}

pub fn Group.add(edit self, player: Player) -> Admission {
  spec before = old @players
  spec is_new = every listed in before { not share_a_round(listed, player) }
  claim (result == :added) == (is_new and before.size < 100)
  claim (result == :full) == (is_new and before.size == 100)
  claim (result is :already_in(_))
    == any listed in before { listed.rounds.starts_with(player.rounds) }
  claim (result is :replaced(_)) == any at in 0..before.size { goes_on_from(player, before, at) }
  claim match result {
    :added => @players == before + [player]
    :replaced(_) => any at in 0..before.size {
      goes_on_from(player, before, at) and @players == before.with_item_at(at, player)
    }
    else => @players == before
  }

  // No file can take away or alter an answer that's in the group.
  claim every at, listed in before { @players[at].rounds.starts_with(listed.rounds) }

  at = @players.find_where(listed => share_a_round(listed, player)) else {
    if @players.size == most_players { return :full }
    @players.push(player)
    return :added
  }

  name = copy @players[at].name
  if @players[at].rounds.starts_with(player.rounds) { return :already_in(name) }
  if not player.rounds.starts_with(@players[at].rounds) { return :overlaps(name) }
  if @players[at + 1..].first_where(listed => share_a_round(listed, player)) is some(other) {
    return :overlaps(other.name)
  }

  @players[at] = player
  :replaced(name)
}

// The player has all of one listed player's rounds and answers, and then rounds that nobody has.
spec fn goes_on_from(player: Player, players: [Player], at: Int) -> Bool {
  player.rounds.starts_with(players[at].rounds)
    and player.rounds.size > players[at].rounds.size
    and every other, listed in players { other == at or not share_a_round(listed, player) }
}

// Names may repeat, and another tab may have moved the rows, so a player is known by a round.
pub fn Group.remove(edit self, player: Player) {
  claim @players == old @players.filter(listed => listed.id() != player.id())

  @players.retain(listed => listed.id() != player.id())
}
