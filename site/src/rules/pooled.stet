// What a group's answers add up to. Each player is measured apart, and their scores are added.
import ./chance { Contest, LookNumber, Verdict }
import ./findings { Findings }
import ./group { Group }
import ./player { Player }
import ./round
import ./sequence { planned_steps }
import ./tilt { Turn }

pub const fewest_players = 2

// A group is meant to be looked at once, so it has the allowance of a player's first look.
pub const only_look: LookNumber = 1

pub type Member { pub readonly player: Player, pub readonly found: Findings }
  // The habit that's removed and the leans that are shuffled are this player's alone.
  claim @found.contest.shuffled.size == 999
  claim @found.answers == @player.rounds.flat_map(round => round.answers())

pub type Pooled { pub readonly members: List<Member>, contest: Contest }
  claim @members.size >= fewest_players
  claim @contest.real == @members.sum(member => member.found.contest.real)
  claim @contest.shuffled.size == 999
  claim every i, total in @contest.shuffled {
    total == @members.sum(member => member.found.contest.shuffled[i])
  }
  // No two players are shuffled in step, which would make luck look larger or smaller than it is.
  claim every at, member in @members { member.found.stream == at }

pub fn measure(group: Group) -> Pooled? {
  claim (result is none) == (group.players.size < 2)

  // Every player counts once, and nobody else does.
  claim if result is some(pooled) {
    is_permutation(pooled.members.map(member => member.player), group.players)
  }

  if group.players.size < fewest_players { return none }

  // This order depends on neither the names nor the order of adding, so the shuffles don't either.
  players = group.players.sorted_by(player => player.id())
  members = List.filled_by(players.size, at => measure_one(players[at], at))
  Pooled { members, contest: chance.together(members.map(member => member.found.contest)) }
}

fn measure_one(player: Player, stream: Int) -> Member {
  claim result.player == player and result.found.stream == stream

  // Neither direction is favored among anyone's measured answers.
  claim every step in planned_steps {
    result.found.answers.count(answer => answer.gap() == step) == 3 * player.rounds.size
  }

  answers = player.rounds.flat_map(round => round.answers())
  prove every gap in planned_steps {
    answers.count(answer => answer.gap() == gap) == 3 * player.rounds.size
  } by {
    round.gaps_are_balanced(player.rounds, gap)
  }

  Member { player, found: Findings(answers, player.rounds.size, stream: stream) }
}

pub fn Pooled.answer_count(self) -> Int { @members.sum(member => member.found.answers.size) }

fn Pooled.score_per_degree(self) -> F64 { @members.sum(member => member.found.score_per_degree) }

// One curve is fitted to everyone's leans, so a player with more answers weighs more.
pub fn Pooled.pull(self) -> F64 { F64(@contest.real) / @score_per_degree() }

pub fn Pooled.reach_of_chance(self) -> F64 {
  F64(@contest.reach_of_chance(only_look)) / @score_per_degree()
}

// Every round has each gap equally often, so a player's average weighs as their rounds do.
pub fn Pooled.mean_lean(self, gap: Turn) -> F64 {
  total = @members.sum(member => member.found.mean_lean(gap) * F64(member.found.rounds))
  total / F64(@members.sum(member => Int(member.found.rounds)))
}

pub fn Pooled.matches(self) -> Int {
  claim result == @contest.shuffled.count(other => other.abs() >= @contest.real.abs())

  @contest.matches()
}

pub fn Pooled.verdict(self) -> Verdict {
  claim (result != :unclear) == (@contest.real != 0 and @matches() <= 19)
  claim if result == :toward { @contest.real > 0 }
  claim if result == :away { @contest.real < 0 }

  // A group isn't told that it leans a way that none of its players do.
  claim if result == :toward {
    any member in @members { member.found.contest.real > 0 }
  }

  claim if result == :away {
    any member in @members { member.found.contest.real < 0 }
  }

  @contest.verdict(only_look)
}
