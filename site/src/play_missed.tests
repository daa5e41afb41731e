// What "I missed it" does to a round.
import test_tabs { BrowserTab, wait }
import ./helpers/driving {
  after_two_answers, answer, open_page, open_saved, point_toward, wait_for_needle,
}
import ./helpers/fixtures { drawn_misses, paused_in_first_round, study_text }
import ./helpers/reading {
  color_on_knot, heading, needle_of, saved_round, saved_study, shows_feather,
}

with test_tabs

test "a missed first feather falls again, and then Space seals it" {
  tab = open_page()
  tab.click("Begin")
  wait_for_needle(tab)
  point_toward(tab, 40)
  tab.pointer_down()
  tab.pointer_up()
  tab.set_frame_rate(20)
  wait(400ms)
  expect color_on_knot(tab, 40, 50.0).a == 255
  tab.click("I missed it")
  wait(300ms)
  expect color_on_knot(tab, 40, 50.0).a == 0 and heading(tab) == "Feather 1 of 37"
  wait(950ms)
  expect shows_feather(tab, saved_round(tab).sequence.tilts[0])
  expect saved_round(tab).needles.is_empty()
  wait(1500ms)
  tab.press("space")
  expect heading(tab) == "Feather 2 of 37" and saved_round(tab).needles.size == 1
}

test "the needle starts somewhere new after each miss" {
  tab = open_page()
  tab.click("Begin")
  var starts = Set.of([needle_of(tab)])
  for _ in 0..3 {
    wait_for_needle(tab)
    tab.press("m")
    starts.add(needle_of(tab))
  }

  expect starts.size == 4
}

test "a missed warm-up falls again, still as a warm-up" {
  tab = open_saved(paused_in_first_round(5))
  before = saved_round(tab)
  tab.click("Continue")
  wait_for_needle(tab)
  tab.set_frame_rate(10)
  tab.click("I missed it")
  wait(1300ms)
  expect heading(tab) == "Warm-up: feather 5, then 6"
  expect shows_feather(tab, fixtures.tilts[4])
  answer(tab, 77)
  expect heading(tab) == "Feather 6 of 37" and saved_round(tab) == before
}

test "a measured feather that's missed falls again after the one before it" {
  set_time_limit(120s)
  tab = after_two_answers()
  tilts = saved_round(tab).sequence.tilts
  wait_for_needle(tab)
  tab.set_frame_rate(10)
  tab.click("I missed it")
  wait(1300ms)
  expect heading(tab) == "Warm-up: feather 2, then 3" and shows_feather(tab, tilts[1])
  answer(tab, 77)
  wait(1300ms)
  expect heading(tab) == "Feather 3 of 37" and shows_feather(tab, tilts[2])
  expect saved_round(tab).needles == [20, 300]
  answer(tab, 50)
  expect heading(tab) == "Feather 4 of 37" and saved_round(tab).needles == [20, 300, 50]
}

test "the warm-up after missing feather 6 says that it's feather 5, even if it's missed too" {
  set_time_limit(120s)
  tab = open_saved(paused_in_first_round(5))
  before = saved_round(tab)
  tab.click("Continue")
  answer(tab, 77)
  expect heading(tab) == "Feather 6 of 37"
  tab.set_frame_rate(10)
  for _ in 0..2 {
    wait_for_needle(tab)
    tab.click("I missed it")
    wait(1300ms)
    expect heading(tab) == "Warm-up: feather 5, then 6" and shows_feather(tab, fixtures.tilts[4])
  }

  answer(tab, 77)
  expect heading(tab) == "Feather 6 of 37" and saved_round(tab) == before
}

fn download_answers(tab: BrowserTab) -> Text {
  tab.click("Save my answers")
  tab.type("Your name", "Ann")
  tab.click("Download")
  tab.downloads()[0].text()
}

test "misses leave no mark on the results or the file" {
  set_time_limit(300s)
  tab = open_saved(study_text([drawn_misses]))
  tab.click("Add 37 more feathers")
  (begun, tilts) = (tab.stored(:unsent, "study"), saved_round(tab).sequence.tilts)
  for key in ["m", "shift+M", "m"] {
    wait_for_needle(tab)
    tab.press(key)
    expect tab.is_disabled("Seal it") and heading(tab) == "Feather 1 of 37"
  }

  for i, feather in tilts { answer(tab, feather + i % 7) }
  (results, file) = (tab.screen(), download_answers(tab))
  expect saved_study(tab).finished.size == 2
  tab.close()

  twin = open_saved(begun else panic("no study is saved"))
  twin.click("Continue")
  for i, feather in tilts { answer(twin, feather + i % 7) }
  expect twin.screen() == results and download_answers(twin) == file
}
