// The expected figures come from a least-squares fit of the fixtures that was made outside Stet.
import test_tabs { TestColor, css }
import ../helpers/driving { open_results }
import ../helpers/fixtures { drawn_misses, pushed_misses, study_text, upright_misses }
import ../helpers/reading { color_in, cream, honey }

with test_tabs

test "a pull's curve rises on the clockwise side, among the leans that the habit leaves" {
  tab = open_results([drawn_misses])
  expect color_in(tab, "#curve", 25.0 / 90.0, 6.73 / 12.0) == honey
  expect color_in(tab, "#curve", -25.0 / 90.0, -6.73 / 12.0) == honey
  for (gap, mean) in [(-75.0, 2.33), (-20.0, -8.53), (10.0, 0.95), (30.0, 7.94), (60.0, 8.56)] {
    expect color_in(tab, "#curve", gap / 90.0, mean / 12.0) == cream
  }

  // This is the second feather's own answer.
  expect color_in(tab, "#curve", 75.0 / 90.0, -5.54 / 12.0).a > 100

  // The reach of chance shows on both sides of the axis, and ends short of the curve.
  expect color_in(tab, "#curve", 25.0 / 90.0, -3.0 / 12.0).a == 144
  expect color_in(tab, "#curve", 25.0 / 90.0, -5.5 / 12.0).a == 0
}

test "a push's curve falls there, and is redrawn to fit a phone" {
  tab = open_results([pushed_misses])
  tab.resize(390, 800)
  expect color_in(tab, "#curve", 25.0 / 90.0, -5.48 / 8.0) == honey
  expect color_in(tab, "#curve", 25.0 / 90.0, 5.48 / 8.0).a == 0
}

test "each step has three beads for each round" {
  tab = open_results([drawn_misses])
  for step in [-75.0, -10.0, 30.0] {
    for up in [-0.667, 0.0, 0.667] { expect color_in(tab, "#steps", step / 80.0, up).r > 200 }
    expect color_in(tab, "#steps", step / 80.0, 0.333).r < 200
  }

  expect tab.has_text(css(".method"), "3 times clockwise and 3 times counterclockwise")
}

test "the habit that was removed is drawn and described" {
  tab = open_results([drawn_misses])
  expect tab.has_text(
    css(".method"),
    "6.6° toward upright, 2.1° away from the diagonals, 0.7° toward tip up and 0.6° clockwise",
  )
  expect color_in(tab, "#habit", 45.0 / 180.0, -6.45 / 36.0) == honey

  // The blink was 64 degrees, and counts as 30.
  expect color_in(tab, "#habit", -45.0 / 180.0, 30.0 / 36.0).a > 100

  pushed = open_results([pushed_misses])
  expect pushed.has_text(
    css(".method"),
    "4.9° toward level, 1.9° toward the diagonals, 1.5° toward tip down",
  )
  expect color_in(pushed, "#habit", 45.0 / 180.0, 6.02 / 16.0) == honey
  expect color_in(pushed, "#habit", -135.0 / 180.0, 3.91 / 16.0) == honey
}

test "the real order is marked beside the heap of shuffles" {
  tab = open_results([drawn_misses])
  expect tab.has_text(css(".method"), "at most 19 shuffles lean as hard, either way. Here, 0 did.")
  expect color_in(tab, "#shuffles", 6.73 / 8.0, 0.0) == honey
  expect color_in(tab, "#shuffles", 0.0, 0.0).a == 255
  expect color_in(tab, "#shuffles", -0.5, 0.0).a == 0
}

test "a second round has twice the steps and a stricter test" {
  tab = open_results([drawn_misses, pushed_misses])
  expect tab.has_text(css(".method"), "6 times clockwise and 6 times counterclockwise")
  expect tab.has_text(css(".method"), "at most 14 shuffles")
}

test "a curve that may be luck is dashed" {
  tab = open_results([upright_misses])
  along = List.filled_by(10, i => color_in(tab, "#curve", F64(33 + i) / 90.0, 0.35 / 8.0))
  expect along.any(color => color.r > 200 and color.b < 100) and along.any(color => color.r < 100)
}

test "the charts are repainted when another tab changes the study" {
  tab = open_results([drawn_misses])
  tab.store(:unsent, "study", study_text([pushed_misses]))
  expect color_in(tab, "#curve", 25.0 / 90.0, -5.48 / 8.0) == honey
}
