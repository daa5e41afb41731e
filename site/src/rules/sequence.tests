import random

test "the tips of the feathers take each step three times each way" (seed: u32) {
  var rng = random.new(seed)
  tilts = Sequence(edit rng).tilts
  steps = List.filled_by(36, i => (tilts[i + 1] - tilts[i]).floor_mod(360))
  for size in [10, 20, 30, 45, 60, 75] {
    expect steps.count(step => step == size) == 3
    expect steps.count(step => step == 360 - size) == 3
  }
}

test "each round has its own start and its own order" {
  var rng = random.new(1)
  first = Sequence(edit rng).tilts
  second = Sequence(edit rng).tilts
  expect first[0] != second[0] and steps_of(first) != steps_of(second)
}

fn many_sequences(count: Size) -> List<Sequence> {
  var sequences = List<Sequence>()
  for seed in 0..count {
    var rng = random.new(seed)
    sequences.push(Sequence(edit rng))
  }

  sequences
}

// The bounds in these tests are about five standard deviations from what a fair deal would give.
test "a round is as likely to start at one tilt as at another" {
  var starts = List.filled(360, 0)
  for sequence in many_sequences(36000) { starts[sequence.tilts[0]] += 1 }
  expect starts.all(count => 50 < count < 150)
}

test "any step is as likely as another at each place, and says little about the rest" {
  orders = many_sequences(4200).map(sequence => steps_of(sequence.tilts))
  for place in 0..36 {
    for step in planned_steps {
      expect 260 < orders.count(order => order[place] == step) < 440
    }

    // Of the 35 other steps, two are the same as this one and three undo it.
    for earlier in 0..place {
      expect 165 < orders.count(order => order[earlier] == order[place]) < 315
      expect 270 < orders.count(order => order[earlier] == -order[place]) < 450
    }
  }
}
