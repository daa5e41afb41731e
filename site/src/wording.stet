// How the page puts its numbers, and its reasons for refusing a file, into words.
import ./rules/answer { Answer, Leaning }
import ./rules/chance { Verdict, most_rounds, shuffle_count }
import ./rules/findings { strongest_gap }
import ./rules/group { most_players }
import ./rules/habit { Habit }
import ./rules/player { Flaw, longest_name }
import ./rules/round { Round }
import ./rules/sequence { feathers_in_round }
import ./rules/tilt { Tilt, turn_between }

pub const name_rule = "A name has to be 1 to {longest_name} characters long."

pub fn tilt_name(tilt: Tilt) -> Text {
  match turn_between(0, tilt) {
    0 => "upright"
    -90 => "level"
    degrees if degrees > 0 => "{degrees}° right"
    degrees => "{-degrees}° left"
  }
}

pub table headline(verdict: Verdict) -> Str {
  :toward  => "The answers lean toward the feather before"
  :away    => "The answers lean away from the feather before"
  :unclear => "No pull stands out from chance"
}

// A pull is shown to a tenth of a degree, and one that rounds to nothing leans neither way.
fn rounded(pull: F64) -> (Text, Leaning?) {
  size = "{pull.abs().to_fixed(1)}°"
  (size, if size == "0.0°" { none } else if pull > 0.0 { :toward } else { :away })
}

pub fn summary(verdict: Verdict, pull: F64, matches: Int) -> Text {
  (size, side) = rounded(pull)
  count = if matches == 0 { "none" } else { "{matches}" }
  shuffles = "{shuffle_count} shuffled orders of the same answers, {count} leaned as hard"
  occasion = "When the last feather lay about {strongest_gap}° from the new one"
  match verdict {
    :toward => "{occasion}, it drew the needle {size} toward itself. Of {shuffles}."
    :away => "{occasion}, it pushed the needle {size} away. Of {shuffles}."
    :unclear => {
      way = side else return "The curve that fits best is flat. Of {shuffles}."
      "The curve that fits best leans {size} {direction(way)} the last feather, but that may be luck. Of {shuffles}."
    }
  }
}

pub fn own_pull(pull: F64) -> Text {
  match rounded(pull) {
    (size, some(:toward)) => "{size} toward"
    (size, some(:away)) => "{size} away"
    (size, none) => size
  }
}

pub fn signed_pull(pull: F64) -> Text {
  (size, side) = rounded(pull)
  if side == :away { "−{size}" } else { size }
}

fn direction(way: Leaning) -> Str {
  if way == :toward { "toward" } else { "away from" }
}

pub fn habit_parts(habit: Habit) -> Text {
  upright = leaning(habit.upright, "toward upright", "toward level")
  square = leaning(habit.square, "away from the diagonals", "toward the diagonals")
  tip = leaning(habit.tip_up, "toward tip up", "toward tip down")
  "{upright}, {square}, {tip} and {leaning(habit.clockwise, "clockwise", "counterclockwise")}"
}

fn leaning(degrees: F64, positive: Str, negative: Str) -> Text {
  "{degrees.abs().to_fixed(1)}° {if degrees < 0.0 { negative } else { positive }}"
}

pub fn drop_story(round: Round, index: Int) -> Text {
  feather = "Feather {index + 1} lay {tilt_name(round.sequence.tilts[index])}"
  if index == 0 {
    return "{feather}. None fell before it, so its ghost isn’t measured."
  }

  answer = round.answers()[index - 1]
  "{feather}, and the one before lay {tilt_name(answer.previous)}. {ghost_story(answer)}"
}

fn ghost_story(answer: Answer) -> Text {
  way = answer.leaning() else return "Its ghost is exact."
  "Its ghost leans {answer.miss().abs()}° {direction(way)} that one."
}

pub fn flaw_reason(flaw: Flaw) -> Text {
  match flaw {
    :unreadable => "It can’t be read as a player’s answers."
    :bad_name => name_rule
    :no_rounds => "It has no rounds."
    :too_many_rounds => "It has more than {most_rounds} rounds."
    :unbalanced(round) => "Round {round} doesn’t take the planned steps between its feathers."
    :not_whole(round, answers) => "Round {round} has {answers.with_noun("answer", "answers")}, and a whole round has {feathers_in_round}."
    :repeated_round => "It has the same round twice."
  }
}

pub const full_group_reason = "The group already has {most_players} players."

pub fn overlap_reason(listed: Str) -> Text {
  "It shares a round with {listed}, but isn’t an earlier or a later copy of their answers."
}

expect tilt_name(180) == "upright" and tilt_name(90) == "level" and tilt_name(270) == "level"

expect tilt_name(30) == "30° right"
  and tilt_name(210) == "30° right"
  and tilt_name(100) == "80° left"

expect signed_pull(-0.04) == "0.0°" and signed_pull(-5.26) == "−5.3°" and signed_pull(2.0) == "2.0°"

expect own_pull(-0.04) == "0.0°"
  and own_pull(-0.06) == "0.1° away"
  and own_pull(2.0) == "2.0° toward"
