// Studies and files for page tests to use. Nothing here touches a tab.
import json
import ../rules/chance { RoundCount }
import ../rules/robot { Robot }
import ../rules/round { Round }

// These take each planned step three times.
pub const tilts: List<Int> = [
  70, 355, 25, 355, 55, 25, 35, 350, 275, 265, 285, 0, 75, 55, 355, 335, 325, 345, 325, 345, 15, 5,
  290, 260, 320, 5, 50, 5, 15, 315, 0, 300, 310, 10, 40, 115, 70,
]

// A pull of 6 degrees and a liking for upright of 5, with some noise, and a blink at feather 30.
pub const drawn_misses: List<Int> = [
  -4, -3, -10, 10, -2, 3, -10, 3, 1, -2, -3, 3, 3, 3, 6, 7, 9, -9, 8, 1, -12, 4, 5, 7, 5, -7, -8, 5,
  -6, 64, 2, 5, 0, -2, -16, 3, -6,
]

// A push of 6 degrees and a liking for level of 5, with the same noise.
pub const pushed_misses: List<Int> = [
  2, -5, 9, -3, 10, -1, 7, -7, -2, -8, 3, 4, 9, 1, 2, -12, -7, -2, -13, 7, 5, -2, -2, -1, -2, 2, 9,
  0, 6, -10, 9, -6, -2, 4, 5, -4, -7,
]

// A liking for upright of 12 degrees and the same noise, but no pull.
pub const upright_misses: List<Int> = [
  -9, -2, -10, 6, -8, -9, -13, 2, 1, -7, 6, 3, 0, -9, 6, 6, 12, 0, 9, 10, -9, -1, 9, -1, 13, -4,
  -11, 0, -6, 8, 6, 10, 11, -3, -17, 9, -14,
]

// A round as it's saved. Every third needle was turned by its other end.
fn round_text(misses: [Int]) -> Text {
  needles = List.filled_by(misses.size, i => {
    (tilts[i] + misses[i] + if i % 3 == 1 { 180 } else { 0 }).floor_mod(360)
  })

  `{"sequence":{"tilts":` + json.encode(tilts) + `},"needles":` + json.encode(needles) + `}`
}

pub fn study_text(rounds: [List<Int>]) -> Text {
  `{"finished":[` + rounds.map(misses => round_text(misses)).join(",") + `]}`
}

pub fn paused_in_first_round(answers: Size) -> Text {
  `{"current":` + round_text(drawn_misses[..answers]) + `}`
}

pub fn paused_in_second_round(answers: Size) -> Text {
  (whole, begun) = (round_text(drawn_misses), round_text(drawn_misses[..answers]))
  `{"finished":[` + whole + `],"current":` + begun + `}`
}

// A made-up player's rounds. Players with different seeds share none.
pub fn rounds_of(robot: Robot, count: RoundCount, seed: Int) -> List<Round> {
  robot.study(count, seed).finished
}

// A file as "Save my answers" writes it, spelled out so that the format can't change unnoticed.
pub fn file_of(name: Str, rounds: [Round]) -> Text {
  parts = rounds.map(round => {
    json.fill(`{"feathers":?,"needles":?}`, round.sequence.tilts, round.needles)
  })

  `{"name":` + json.quote(name) + `,"rounds":[` + parts.join(",") + `]}`
}

// The name and the text of a made-up player's file.
pub fn file(name: Str, robot: Robot, rounds: RoundCount, seed: Int) -> (Text, Text) {
  ("{name}.json", file_of(name, rounds_of(robot, rounds, seed)))
}
