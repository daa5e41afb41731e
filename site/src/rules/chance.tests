// A contest in which `matches` shuffles tie with the real order, half of them the other way round.
fn tied(real: Int, matches: Int) -> Contest {
  shuffled =
    List.filled_by(999, i => if i >= matches { 1 } else if i % 2 == 0 { real } else { -real })
  Contest { real, shuffled }
}

test "a tie counts against the real order, and later rounds are judged more strictly" {
  expect tied(50, 19).verdict(1) == :toward and tied(50, 20).verdict(1) == :unclear
  expect tied(-50, 14).verdict(2) == :away and tied(-50, 15).verdict(2) == :unclear
  expect tied(50, 14).verdict(3) == :toward and tied(50, 15).verdict(3) == :unclear
}

test "the shuffles of three answers give all six orders about equally often" {
  found = contest([1, 2, 3], [100, 10, 1])
  expect found.real == 123
  for order in [123, 132, 213, 231, 312, 321] {
    expect 130 < found.shuffled.count(other => other == order) < 200
  }
}

test "the shuffles of three rounds move each answer all over the order" {
  orders = shuffled_orders(List.filled_by(108, i => Int(i)))
  for answer in 0..108 {
    for round in 0..3 {
      // A fair shuffle gives 333, with a standard deviation of 15.
      expect 260 < orders.count(order => order[round * 36..(round + 1) * 36].has(answer)) < 410
    }
  }
}

test "answers that all lean alike never stand out" (lean: i8, tugs: List<i8>) {
  found = contest(tugs.map(_ => Int(lean)), tugs.map(tug => Int(tug)))
  expect found.matches() == 999 and found.verdict(1) == :unclear
}
