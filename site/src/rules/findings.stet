// What the answers to some finished rounds add up to.
import math { dot }
import ./answer { Answer }
import ./chance { Contest, RoundCount, Verdict }
import ./habit { Habit }
import ./tilt { Turn }

// Studies find the pull strongest at about this gap. It's fixed beforehand, because a curve that
// could also choose its width would fit almost anything.
pub const strongest_gap = 25

// The shape of a pull. It's 1 at the strongest gap, and fades as the feathers grow alike or unlike.
pub fn tug(gap: Int) -> F64 {
  x = F64(gap) / F64(strongest_gap)
  x * ((1.0 - x * x) / 2.0).exp()
}

pub type Findings {
  // A player looks after each round, so this is also the number of the look.
  pub readonly rounds: RoundCount,
  pub readonly answers: List<Answer>,
  pub readonly habit: Habit,
  // What's left of each answer's miss once the habit has been removed, in degrees.
  pub readonly leans: List<F64>,
  // Which shuffles were used. A player's own results always have stream 0.
  pub readonly stream: Int,
  pub readonly contest: Contest,
  // The score that a pull of one degree would get.
  pub readonly score_per_degree: F64,
}
  // The habit that's shown is the one that was removed, and it's fitted to all the answers.
  claim identical(
    @habit,
    habit.fit(@answers.map(a => a.feather), @answers.map(a => a.counted_miss())),
  )
  claim @leans.size == @answers.size
  claim every i, answer in @answers {
    identical(@leans[i], answer.counted_miss() - @habit.miss_at(answer.feather))
  }
  // What's scored and shuffled is each answer's lean, against the tug of its own gap.
  claim @contest == chance.contest(
    thousandths(@leans),
    thousandths(@answers.map(a => tug(a.gap()))),
    stream: @stream,
  )

pub fn Findings.new(answers: [Answer], rounds: RoundCount, stream: Int = 0) -> Findings {
  claim result.answers == answers and result.rounds == rounds and result.stream == stream

  tilts = answers.map(answer => answer.feather)
  misses = answers.map(answer => answer.counted_miss())
  leans = habit.remove(tilts, misses)
  tugs = answers.map(answer => tug(answer.gap()))

  // Removing the habit takes a little of a true pull with it, so the scale allows for that loss.
  kept_tugs = habit.remove(tilts, tugs)
  Findings {
    rounds,
    answers,
    habit: habit.fit(tilts, misses),
    leans,
    stream,
    contest: chance.contest(thousandths(leans), thousandths(tugs), stream: stream),
    score_per_degree: dot(kept_tugs, tugs) * 1000.0 * 1000.0,
  }
}

fn thousandths(values: [F64]) -> List<Int> {
  values.map(value => (value * 1000.0).round().to_int() else panic("a lean isn't finite"))
}

// The height of the fitted curve in degrees, which is negative for a push away.
pub fn Findings.pull(self) -> F64 { F64(@contest.real) / @score_per_degree }

pub fn Findings.shuffled_pulls(self) -> List<F64> {
  @contest.shuffled.map(score => F64(score) / @score_per_degree)
}

pub fn Findings.matches(self) -> Int {
  claim result == @contest.shuffled.count(other => other.abs() >= @contest.real.abs())

  @contest.matches()
}

pub fn Findings.verdict(self) -> Verdict {
  // The verdict agrees with the count of shuffles that the page shows beside it.
  claim (result != :unclear)
    == (@contest.real != 0 and @matches() <= chance.matches_allowed(@rounds))
  claim if result == :toward { @contest.real > 0 }
  claim if result == :away { @contest.real < 0 }

  @contest.verdict(@rounds)
}

// A pull has to be larger than this to stand out.
pub fn Findings.reach_of_chance(self) -> F64 {
  F64(@contest.reach_of_chance(@rounds)) / @score_per_degree
}

pub fn Findings.mean_lean(self, gap: Turn) -> F64 {
  var total = 0.0
  for i, answer in @answers {
    if answer.gap() == gap { total += @leans[i] }
  }

  total / F64(@answers.count(answer => answer.gap() == gap))
}
