// What the player can do, and when. The caller picks each needle's start at random, so that it
// hints at neither this feather nor the last answer.
import ./round { Round }
import ./sequence { Sequence }
import ./study { Study }
import ./tilt { Tilt }
import ./trial { Beat, Trial }

// A stalled frame counts as no longer than this.
const longest_frame_ms = 200

// Only a practice feather is reviewed, since seeing a miss would change the answers after it.
pub type Scene = resting | playing(Trial) | reviewing(Trial)

pub type Game { pub readonly study: Study, pub readonly scene: Scene = :resting }
  claim if @scene is :playing(trial) and trial.purpose == :recorded { is_in_order(trial, @study) }
  claim if @scene is :playing(trial) { trial.elapsed_ms <= Beat.aiming.ends }
  claim if @scene is :reviewing(trial) { trial.purpose == :practice }
  claim if @scene is :playing(trial) and trial.purpose == :warm_up {
    @study.current is some(round) and round.last_answered() == trial.feather
  }
  // Nothing that the player does loses an answer, and only sealing adds one.
  claim every method { @study.keeps(old @study) }
  claim every method except [seal] { @study.all_needles() == old @study.all_needles() }
  // Every trial begins before its feather falls, and only frames move it on.
  claim every method except [advance] {
    if @scene is :playing(trial) {
      trial.elapsed_ms == 0
        or old @scene is :playing(before) and trial == Trial { ..before, needle: trial.needle }
    }
  }
  // Only sealing one feather lets a measured one fall, or fall again, so neither a break nor a
  // missed feather can come between the two.
  claim every method except [seal] {
    if @is_measuring() and @scene is :playing(trial) {
      old @is_measuring()
        and old @scene is :playing(before)
        and trial.elapsed_ms >= before.elapsed_ms
    }
  }

// A round's first feather is recorded, but isn't measured.
spec fn Game.is_measuring(self) -> Bool {
  @scene is :playing(trial)
    and trial.purpose == :recorded
    and @study.current is some(round)
    and round.needles.size > 0
}

// The trial shows the sequence's next feather, straight after the one that was planned before it.
spec fn is_in_order(trial: Trial, study: Study) -> Bool {
  round = study.current else return false
  at = round.needles.size
  trial.feather == round.sequence.tilts[at]
    and (at == 0 or trial.follows == round.sequence.tilts[at - 1])
}

pub fn Game.new(study: Study) -> Game {
  claim result.study == study and result.scene == :resting

  Game { study }
}

pub fn Game.is_aiming(self) -> Bool {
  claim result == (@scene is :playing(trial) and trial.elapsed_ms >= 2600)

  @scene is :playing(trial) and trial.beat() == :aiming
}

pub fn Game.practice(edit self, feather: Tilt, needle: Tilt) {
  @scene = :playing(Trial { purpose: :practice, feather, needle })
}

// Goes on with the round that's under way, or else begins one with this sequence.
pub fn Game.play(edit self, sequence: Sequence, needle: Tilt) {
  claim if old @study.current is none and old @study.finished.size < 3 {
    @study.current == some(Round { sequence })
  } else {
    @study == old @study
  }

  // After a break, the last feather that was answered falls again first.
  claim if @study.current is some(round) {
    @scene is :playing(trial)
      and trial.needle == needle
      and trial.purpose == if round.needles.is_empty() { :recorded } else { :warm_up }
      and trial.feather == round.sequence.tilts[max(round.needles.size - 1, 0)]
  } else {
    @scene == :resting
  }

  @scene = :resting
  @study.begin_round(sequence)
  @resume(needle)
}

fn Game.resume(edit self, needle: Tilt) {
  round = @study.current else return
  @scene = :playing(match round.last_answered() {
    some(feather) => Trial { purpose: :warm_up, feather, needle }
    none => Trial { purpose: :recorded, feather: round.next_feather(), needle }
  })
}

pub fn Game.pause(edit self) {
  claim @scene == :resting

  @scene = :resting
}

// Lets one frame's time pass.
pub fn Game.advance(edit self, ms: u16) {
  claim if old @scene is :playing(before) {
    @scene is :playing(after)
      and after == Trial { ..before, elapsed_ms: after.elapsed_ms }
      and after.elapsed_ms == min(before.elapsed_ms + min(ms, longest_frame_ms), 2750)
  } else {
    identical(self, old self)
  }

  // However long a frame stalls, no beat is skipped, so a feather can't come and go unseen.
  claim if old @scene is :playing(before) and @scene is :playing(after) {
    Int(after.beat()) <= Int(before.beat()) + 1
  }

  if edit @scene is :playing(trial) {
    trial.elapsed_ms = min(trial.elapsed_ms + min(ms, longest_frame_ms), Beat.aiming.ends)
  }
}

pub fn Game.aim(edit self, needle: Tilt) {
  claim if old @is_aiming() {
    @is_aiming() and @scene is :playing(trial) and trial.needle == needle
  } else {
    identical(self, old self)
  }

  if not @is_aiming() { return }
  if edit @scene is :playing(trial) { trial.needle = needle }
}

// This is "I missed it", which gives the player another go at the feather.
pub fn Game.retry(edit self, needle: Tilt) {
  claim identical(@study, old @study)
  claim if not old @is_aiming() { identical(self, old self) }

  // A measured feather has to follow the one before it, and not itself, so that one falls first.
  claim if old @is_aiming() and old @scene is :playing(missed) {
    @scene is :playing(next)
      and next.elapsed_ms == 0
      and next.needle == needle
      and if old @is_measuring() {
        next.purpose == :warm_up and missed.follows == next.feather
      } else {
        next.purpose == missed.purpose and next.feather == missed.feather
      }
  }

  if not @is_aiming() { return }
  if @scene is :playing(trial) and trial.purpose == :practice {
    @practice(trial.feather, needle)
  } else {
    @resume(needle)
  }
}

// Takes the needle as the answer, and lets the next feather fall.
pub fn Game.seal(edit self, next_needle: Tilt) {
  claim if not old @is_aiming() { identical(self, old self) }

  // A second press can't answer for a feather that hasn't been seen.
  claim not @is_aiming()
  claim if old @is_aiming() and old @scene is :playing(sealed) and sealed.purpose == :recorded {
    @study.all_needles() == old @study.all_needles() + [sealed.needle]
  } else {
    identical(@study, old @study)
  }

  claim if old @is_aiming() and old @scene is :playing(sealed) and sealed.purpose == :practice {
    @scene == :reviewing(sealed)
  }

  // Until the round ends, the next feather falls at once, after the one that was really on show.
  claim if old @is_aiming() and old @scene is :playing(sealed) and sealed.purpose != :practice {
    if @study.current is none {
      @scene == :resting
    } else {
      @is_measuring()
        and @scene is :playing(next)
        and next.follows == sealed.feather
        and next.needle == next_needle
    }
  }

  if not @is_aiming() { return }
  :playing(trial) = replace(edit @scene, :resting) else return
  if trial.purpose == :practice {
    @scene = :reviewing(trial)
    return
  }

  if trial.purpose == :recorded { @study.record(trial.needle) }
  round = @study.current else return
  feather = round.next_feather()
  @scene =
    :playing(Trial { purpose: :recorded, feather, needle: next_needle, follows: trial.feather })
}
