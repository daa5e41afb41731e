// Whether a pull stands out against shuffled orders of the same answers. Everything here is a
// whole number, so that a shuffle that ties with the real order can't lose by a rounding error.
import random

// With the real order, that makes a thousand.
pub const shuffle_count = 999
pub const most_rounds = 3

// The shuffles never change, so looking at the same answers again can't give another verdict.
const shuffle_seed = 1014

pub type RoundCount = Int where 1 <= it <= most_rounds
pub type Verdict = toward | away | unclear

// Which look at the results this is. A player has one after each round, and a group has just one.
pub type LookNumber = Int where 1 <= it <= most_rounds

// Each further look is another chance of a fluke, so the looks share one allowance.
pub table matches_allowed(look: LookNumber) -> Int {
  1    => 19
  else => 14
}

// Over all three looks, the real order has 50 places in 1,000 that would count as standing out.
claim [1, 2, 3].sum(look => matches_allowed(look) + 1) * 20 <= shuffle_count + 1

// The score of the real order, and of each shuffled one. A positive score is a pull toward.
pub data Contest { real: Int, shuffled: List<Int> }

// Scores the leans against the tugs that they really followed, and then dealt out to them at
// random. Each stream has its own shuffles.
pub fn contest(leans: [Int], tugs: [Int], stream: Int = 0) -> Contest {
  require leans.size == tugs.size
  claim result.real == score(leans, tugs) and result.shuffled.size == 999
  claim result.shuffled == shuffled_orders(leans, stream: stream).map(order => score(order, tugs))

  shuffled = shuffled_orders(leans, stream: stream).map(order => score(order, tugs))
  Contest { real: score(leans, tugs), shuffled }
}

fn score(leans: [Int], tugs: [Int]) -> Int {
  require leans.size == tugs.size
  claim result == range_list(0, leans.size).sum(i => leans[i] * tugs[i])

  var total = 0
  for i, lean in leans { total += lean * tugs[i] }
  total
}

fn shuffled_orders(leans: [Int], stream: Int = 0) -> List<List<Int>> {
  claim result.size == 999
  claim every order in result { is_permutation(order, leans) }

  var rng = random.stream(shuffle_seed, stream), orders = List<List<Int>>()
  for _ in 0..shuffle_count {
    var order: List<Int> = leans
    rng.shuffle(edit order)
    orders.push(order)
  }

  orders
}

// Adds up several players' scores, for the real order and for each shuffle.
pub fn together(contests: [Contest]) -> Contest {
  require every one in contests { one.shuffled.size == shuffle_count }
  claim result.real == contests.sum(one => one.real) and result.shuffled.size == 999
  claim every i, total in result.shuffled { total == contests.sum(one => one.shuffled[i]) }

  shuffled = List.filled_by(shuffle_count, i => contests.sum(one => one.shuffled[i]))
  Contest { real: contests.sum(one => one.real), shuffled }
}

// How many shuffles pull at least as hard as the real order, in either direction.
pub fn Contest.matches(self) -> Int { @shuffled.count(other => other.abs() >= @real.abs()) }

// A score has to be larger than this to stand out.
pub fn Contest.reach_of_chance(self, look: LookNumber) -> Int {
  @shuffled.map(other => other.abs()).sorted().reversed()[matches_allowed(look)]
}

pub fn Contest.verdict(self, look: LookNumber) -> Verdict {
  spec as_strong = @shuffled.count(other => other.abs() >= @real.abs())
  claim (result != :unclear) == (@real != 0 and as_strong < if look == 1 { 20 } else { 15 })

  // Nobody is told that they lean the opposite way to their answers.
  claim if result == :toward { @real > 0 }
  claim if result == :away { @real < 0 }

  if @real == 0 or @matches() > matches_allowed(look) { return :unclear }
  if @real > 0 { :toward } else { :away }
}
