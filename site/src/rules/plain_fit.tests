// Checks the findings against a plain least-squares fit, which is written from the rules in
// README.md and shares no arithmetic with the page.
import math { pi }
import random
import ./chance { RoundCount }
import ./group { Group }
import ./player { Player }
import ./pooled
import ./sequence { Sequence, planned_steps }
import ./study { Study }

type Spread = Int where 0 <= it <= 90

// One measured answer. The terms are a constant, the three likings and the shape of a pull.
data Row { gap: F64, terms: List<F64>, miss: F64 }

// Each needle is left up to `spread` degrees from its feather, by either of its ends.
fn scattered_study(seed: Int, rounds: RoundCount, spread: Spread) -> Study {
  var rng = random.new(seed), study = Study()
  for _ in 0..rounds {
    sequence = Sequence(edit rng)
    study.begin_round(sequence)
    for feather in sequence.tilts {
      miss = rng.below(2 * spread + 1) - spread
      study.record((feather + miss + 180 * rng.below(2)).floor_mod(360))
    }
  }

  study
}

fn within_quarter_turn(degrees: Int) -> F64 {
  var left = degrees
  while left >= 90 { left -= 180 }
  while left < -90 { left += 180 }
  F64(left)
}

fn rows_of(study: Study) -> List<Row> {
  var rows = List<Row>()
  for round in study.finished {
    tilts = round.sequence.tilts
    for i in 1..37 {
      angle = F64(tilts[i]) * pi / 180.0
      gap = within_quarter_turn(tilts[i - 1] - tilts[i])
      shape = gap / 25.0 * (0.5 - gap * gap / 1250.0).exp()
      rows.push(Row {
        gap,
        terms: [1.0, -(2.0 * angle).sin(), -(4.0 * angle).sin(), -angle.sin(), shape],
        miss: within_quarter_turn(round.needles[i] - tilts[i]).clamp(-30.0, 30.0),
      })
    }
  }

  rows
}

// The best weights for the first `count` terms, by Gauss-Jordan elimination.
fn least_squares(rows: [Row], count: Size) -> List<F64> {
  var equations = List.filled(count, List.filled(count + 1, 0.0))
  for row in rows {
    for i in 0..count {
      for j in 0..count { equations[i][j] += row.terms[i] * row.terms[j] }
      equations[i][count] += row.terms[i] * row.miss
    }
  }

  for pivot in 0..count {
    for i in 0..count {
      if i == pivot { continue }
      factor = equations[i][pivot] / equations[pivot][pivot]
      for j in 0..=count { equations[i][j] -= factor * equations[pivot][j] }
    }
  }

  List.filled_by(count, i => equations[i][count] / equations[i][i])
}

test "the habit, the leans, their averages and the pull match a plain fit" (
  seed: u32,
  rounds: RoundCount,
  spread: Spread,
) {
  study = scattered_study(seed, rounds, spread)
  found = study.findings() else panic("a round is finished")
  rows = rows_of(study)

  [clockwise, upright, square, tip_up] = least_squares(rows, 4) else panic("there are four weights")
  expect found.habit.clockwise.is_near(clockwise, 0.001)
  expect found.habit.upright.is_near(upright, 0.001)
  expect found.habit.square.is_near(square, 0.001)
  expect found.habit.tip_up.is_near(tip_up, 0.001)

  expect found.leans.size == rows.size
  for i, row in rows {
    habitual = clockwise + upright * row.terms[1] + square * row.terms[2] + tip_up * row.terms[3]
    expect found.leans[i].is_near(row.miss - habitual, 0.001)
  }

  for step in planned_steps {
    var total = 0.0
    for i, row in rows {
      if row.gap == F64(step) { total += found.leans[i] }
    }

    expect found.mean_lean(step).is_near(total / F64(3 * rounds), 0.001)
  }

  // The page scores in thousandths, and shows the pull to a tenth of a degree.
  expect found.pull().is_near(least_squares(rows, 5)[4], 0.02)
}

// Each lean that a player's habit leaves, and the shape of a pull at its gap.
fn leans_and_shapes(study: Study) -> (List<F64>, List<F64>) {
  rows = rows_of(study)
  weights = least_squares(rows, 4)
  leans = rows.map(row => row.miss - math.dot(weights, row.terms[..4]))
  (leans, rows.map(row => row.terms[4]))
}

test "a group's pull matches one fit with a habit for each player, and its shuffles match plain ones" (
  seed: u32,
  players: [(RoundCount, Spread); 3],
) {
  // Some scatter keeps the shuffles from tying, which thousandths and floats would count apart.
  studies = List.filled_by(3, at => {
    scattered_study(Int(seed) + at, players[at].0, max(players[at].1, 2))
  })

  var group = Group(), rows = List<Row>()
  for at, study in studies {
    expect group.add(Player("Ann", study.finished)) == :added
    for row in rows_of(study) {
      habits = List.filled_by(12, term => if term / 4 == at { row.terms[term % 4] } else { 0.0 })
      rows.push(Row { ..row, terms: habits + [row.terms[4]] })
    }
  }

  found = pooled.measure(group) else panic("there are three players")
  expect found.answer_count() == rows.size
  expect found.pull().is_near(least_squares(rows, 13)[12], 0.02)

  leans = studies.flat_map(study => leans_and_shapes(study).0)
  for step in planned_steps {
    at_step = List.filled_by(rows.size, i => i).filter(i => rows[i].gap == F64(step))
    expect found.mean_lean(step).is_near(at_step.sum(i => leans[i]) / F64(at_step.size), 0.001)
  }

  var rng = random.new(seed), parts = studies.map(leans_and_shapes), matches = 0
  real = parts.sum(part => math.dot(part.0, part.1))
  for _ in 0..999 {
    for edit part in parts { rng.shuffle(edit part.0) }
    if parts.sum(part => math.dot(part.0, part.1)).abs() >= real.abs() { matches += 1 }
  }

  // Two fair counts differ by a standard deviation of 22 at most.
  expect (found.matches() - matches).abs() < 110
}
