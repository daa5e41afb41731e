// The order in which a round's feathers fall.
import json { Json }
import random { Rng }
import ./tilt { Tilt, Turn, turn_between, turned }

// The sizes are closer together at the small end, where a pull is expected to be strongest.
pub const planned_steps: List<Turn> = [-75, -60, -45, -30, -20, -10, 10, 20, 30, 45, 60, 75]
pub const uses_of_each_step = 3

// Each step is planned in both directions.
claim every step in planned_steps { step != 0 and planned_steps.any(other => other == -step) }

// There's a feather for each use of each step, and one to step from at the start.
pub const feathers_in_round = 37

pub type Sequence { pub readonly tilts: List<Tilt> }
  claim @tilts.size == feathers_in_round
  // Every planned step is used equally often, and no other step is used at all.
  claim every step in planned_steps {
    steps_of(@tilts).count(taken => taken == step) == uses_of_each_step
  }
  claim every step in steps_of(@tilts) { planned_steps.has(step) }

pub Sequence is Json

// The turn from each feather to the next.
pub fn steps_of(tilts: [Tilt]) -> List<Turn> {
  List.filled_by(max(tilts.size - 1, 0), i => turn_between(tilts[i], tilts[i + 1]))
}

// Starts anywhere, so that no tilt is likelier to follow one step than another.
pub fn Sequence.new(edit rng: Rng) -> Sequence {
  var steps = planned_steps + planned_steps + planned_steps
  rng.shuffle(edit steps)
  Sequence { tilts: walk(rng.below(360), steps) }
}

// The sequence of these feathers, if they take the planned steps.
pub fn from_tilts(tilts: [Tilt]) -> Sequence? {
  claim if result is some(sequence) { sequence.tilts == tilts }

  steps = steps_of(tilts)
  is_balanced = tilts.size == feathers_in_round
    and planned_steps.all(step => steps.count(taken => taken == step) == uses_of_each_step)
    and steps.all(step => planned_steps.has(step))
  if is_balanced { Sequence { tilts } } else { none }
}

fn walk(start: Tilt, steps: [Turn]) -> List<Tilt> {
  claim result.size == steps.size + 1 and steps_of(result) == steps

  var tilts: List<Tilt> = [start]
  for i, step in steps { tilts.push(turned(tilts[i], step)) }
  tilts
}
