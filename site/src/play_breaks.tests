// Breaks in a round, and the warm-up that follows each.
import test_tabs { css, wait }
import ./helpers/driving {
  after_two_answers, answer, open_page, open_saved, point_toward, wait_for_needle,
}
import ./helpers/fixtures { paused_in_first_round }
import ./helpers/reading { heading, saved_round, shows_feather }

with test_tabs

test "any break keeps the answers, and the last feather falls again before the next" {
  set_time_limit(120s)
  tab = after_two_answers()
  match each(0..4) {
    0 => tab.press_in("Pause", "space")
    1 => tab.press("escape")
    2 => tab.reload()
    else => {
      tab.hide()
      tab.show()
    }
  }

  expect tab.is_visible("2 of 37 feathers sealed") and tab.screen().contains("already kept")
  tab.set_frame_rate(10)
  tab.click("Continue")
  expect heading(tab) == "Warm-up: feather 2, then 3"
  wait(1400ms)
  expect shows_feather(tab, saved_round(tab).sequence.tilts[1])
  answer(tab, 77)
  expect heading(tab) == "Feather 3 of 37" and saved_round(tab).needles == [20, 300]
}

test "a long wait isn't a break" {
  set_time_limit(120s)
  tab = open_page()
  tab.click("Begin")
  answer(tab, 20)
  wait_for_needle(tab)
  point_toward(tab, 40)
  tab.pointer_down()
  tab.pointer_up()
  tab.set_frame_rate(1)
  wait(90s)
  tab.press("space")
  expect heading(tab) == "Feather 3 of 37" and saved_round(tab).needles == [20, 40]
}

type Interruption = miss | pause | reload | hiding

test "however a round is interrupted, each heading has the number of the feather that falls" {
  set_time_limit(180s)
  answers = each(1, 18, 36)
  tab = open_saved(paused_in_first_round(answers))
  tab.click("Continue")
  answer(tab, 77)
  wait_for_needle(tab)
  match each(Interruption.all) {
    :miss => tab.press("m")
    :pause => tab.click("Pause")
    :reload => tab.reload()
    :hiding => {
      tab.hide()
      tab.show()
    }
  }

  tab.set_frame_rate(10)
  if tab.is_visible("Continue") { tab.click("Continue") }
  wait(1300ms)
  expect heading(tab) == "Warm-up: feather {answers}, then {answers + 1}"
  expect shows_feather(tab, fixtures.tilts[answers - 1])
  answer(tab, 77)
  wait(1300ms)
  expect heading(tab) == "Feather {answers + 1} of 37"
  expect shows_feather(tab, fixtures.tilts[answers])
}

test "the longest heading is wholly in view beside Pause on a small phone" {
  tab = open_saved(paused_in_first_round(36))
  tab.resize(320, 568)
  tab.click("Continue")
  expect heading(tab) == "Warm-up: feather 36, then 37"
  (words, pause) = (tab.bounding_box(css("h1")), tab.bounding_box("Pause"))
  expect 0.0 <= words.x and words.x + words.width <= pause.x and pause.x + pause.width <= 320.0
  expect 0.0 <= words.y and not words.overlaps(tab.bounding_box("Needle"))
  expect not tab.overflows_horizontally(css("h1, .bar, .bar button"))
}
