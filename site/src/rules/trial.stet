// A trial is one feather's go, from its fall to its answer.
import ./tilt { Tilt }

// A warm-up is the last feather that was answered. It falls again after a break or "I missed it",
// so that the next one still follows it.
pub type Purpose = practice | warm_up | recorded

// The beats of a trial, in milliseconds from its start. Aiming goes on until the player answers.
pub table Beat | starts: Int | ends: Int {
  waiting      | 0           | 600
  falling      | 600         | 1100
  lying        | 1100        | 1450
  flooding     | 1450        | 1700
  hidden       | 1700        | 2600
  aiming       | 2600        | 2750
}

// Each beat begins as the one before it ends.
claim every i in 1..Beat.all.size { Beat.all[i].starts == Beat.all[i - 1].ends }

pub data Trial {
  purpose: Purpose,
  feather: Tilt,
  needle: Tilt,
  // The feather that was answered just before this one, with no break in between.
  follows: Tilt? = none,
  elapsed_ms: Int = 0,
}

pub fn Trial.beat(self) -> Beat {
  // The needle and the feather are never on show together.
  claim if result == :aiming { @elapsed_ms >= Beat.flooding.ends + 900 }

  Beat.all.first_where(beat => @elapsed_ms < beat.ends) else :aiming
}

// How far the trial has got through a beat, from 0 to 1.
pub fn Trial.progress(self, beat: Beat) -> F64 {
  (F64(@elapsed_ms - beat.starts) / F64(beat.ends - beat.starts)).clamp(0.0, 1.0)
}
