import random

test "the tips of the feathers take each step three times each way" (seed: u32) {
  var rng = random.new(seed)
  tilts = Sequence(edit rng).tilts
  steps = List.filled_by(36, i => (tilts[i + 1] - tilts[i]).floor_mod(360))
  for size in [10, 20, 30, 45, 60, 75] {
    expect steps.count(step => step == size) == 3
    expect steps.count(step => step == 360 - size) == 3
  }
}

test "each round has its own start and its own order" {
  var rng = random.new(1)
  first = Sequence(edit rng).tilts
  second = Sequence(edit rng).tilts
  expect first[0] != second[0] and steps_of(first) != steps_of(second)
}
