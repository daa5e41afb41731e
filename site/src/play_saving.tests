// Keeping answers, despite other tabs, storage that's full or damaged, and an older page's saves.
import test_tabs { BrowserTab, css, open_blank_tab }
import ./helpers/driving { after_two_answers, answer, open_page, open_saved, wait_for_needle }
import ./helpers/fixtures { drawn_misses, paused_in_first_round, pushed_misses, study_text }
import ./helpers/reading { heading, needle_of, saved_round, saved_study }
import ./rules/study { Study }
import ./rules/tilt

with test_tabs

test "the answer that ends a round is saved too" {
  tab = open_saved(paused_in_first_round(36))
  tab.click("Continue")
  answer(tab, 0)
  answer(tab, 64)
  tab.reload()
  expect heading(tab) == "The answers lean toward the feather before"
  expect saved_study(tab).finished[0].needles[36] == 64
}

test "starting over asks first" {
  tab = after_two_answers()
  tab.click("Pause")
  tab.click("Start over")
  tab.click("Cancel")
  expect saved_round(tab).needles.size == 2
  tab.click("Start over")
  tab.click("Melt it")
  tab.reload()
  expect tab.is_visible("Begin")
}

test "a second tab takes over the round, and the first follows it" {
  set_time_limit(120s)
  first = after_two_answers()
  second = open_page()
  second.click("Continue")
  answer(second, 0)
  answer(second, 50)
  expect first.is_visible("3 of 37 feathers sealed")
  expect saved_round(first).needles == [20, 300, 50]
}

test "two tabs that seal the same feather leave one answer to it" {
  set_time_limit(120s)
  first = after_two_answers()
  second = open_page()
  second.click("Continue")
  answer(second, 0)
  wait_for_needle(second)
  sealed = needle_of(first)
  first.press("space")
  second.press("space")
  expect saved_round(second).needles.size == 3
  expect tilt.turn_between(0, saved_round(second).needles[2]) == sealed
  expect heading(first) == "Feather 4 of 37"

  // The second tab had paused by then, so its key pressed Continue.
  expect heading(second) == "Warm-up: feather 3, then 4"
}

test "a tab that slept through another's round doesn't overwrite it" {
  tab = open_page()
  tab.store(:unsent, "study", study_text([drawn_misses]), is_heard: false)
  tab.click("Begin")
  expect saved_study(tab).finished.size == 1 and heading(tab) == "Feather 1 of 37"
}

test "a tab that slept with its needle showing doesn't overwrite another's round" {
  tab = after_two_answers()
  wait_for_needle(tab)
  tab.store(:unsent, "study", study_text([drawn_misses]), is_heard: false)
  tab.press("space")
  expect saved_study(tab).finished.size == 1 and saved_study(tab).current is none
  expect heading(tab) == "The answers lean toward the feather before"
}

test "a tab that slept through another's starting over doesn't bring the answers back" {
  tab = after_two_answers()
  wait_for_needle(tab)
  tab.store(:unsent, "study", "\{}", is_heard: false)
  tab.press("space")
  expect saved_study(tab) == Study() and tab.is_visible("Begin")
}

test "the game can be played when what's saved is damaged and nothing more can be saved" {
  tab = open_saved(`{"finished":[{"sequence":{"tilts":[1,2]},"needles":[]}]}`)
  tab.set_storage_full(true)
  tab.click("Begin")
  answer(tab, 20)
  expect heading(tab) == "Feather 2 of 37"
}

test "a saved study that can't be read is set aside, and not written over" {
  damaged = study_text([drawn_misses]).replace("[70,", "[71,")
  tab = open_saved(damaged)
  tab.click("Begin")
  expect heading(tab) == "Feather 1 of 37" and tab.stored(:unsent, "study.unread") == damaged
}

test "answers that couldn't be saved outlast a pause, and are saved once there's room" {
  set_time_limit(120s)
  tab = after_two_answers()
  tab.set_storage_full(true)
  answer(tab, 40)
  tab.click("Pause")
  tab.click("Continue")
  answer(tab, 77)
  answer(tab, 50)
  expect saved_round(tab).needles == [20, 300]
  tab.set_storage_full(false)
  answer(tab, 60)
  expect saved_round(tab).needles == [20, 300, 40, 50, 60]
}

test "starting over works when nothing more can be saved" {
  tab = after_two_answers()
  tab.set_storage_full(true)
  tab.click("Pause")
  tab.click("Start over")
  tab.click("Melt it")
  tab.click("Begin")
  expect heading(tab) == "Feather 1 of 37"
}

test "a player whose answer couldn't be saved isn't told that it's kept" {
  tab = after_two_answers()
  tab.set_storage_full(true)
  answer(tab, 40)
  tab.click("Dismiss")
  answer(tab, 50)
  tab.click("Pause")
  expect saved_round(tab).needles == [20, 300]
  expect not tab.screen().contains("already kept") and tab.screen().contains("couldn’t be saved")
}

type Trouble = no_trouble | full | full_for_a_while | overtaken | melted_elsewhere

test "whenever play stops, the page warns exactly if a reload would lose answers" {
  set_time_limit(120s)
  (trouble, ends_round) = (each(Trouble.all), each(false, true))
  tab = open_saved(paused_in_first_round(if ends_round { 35 } else { 2 }))
  tab.click("Continue")
  answer(tab, 0)
  tab.set_storage_full(trouble != :no_trouble)
  answer(tab, 40)
  if trouble != :no_trouble { tab.click("Dismiss") }
  tab.set_storage_full(trouble == :full)
  theirs = match trouble {
    :overtaken => some(study_text([pushed_misses]))
    :melted_elsewhere => some("\{}")
    else => none
  }

  if theirs is not none { tab.store(:unsent, "study", theirs) }
  answer(tab, 50)
  if not ends_round { tab.click("Pause") }
  if theirs is not none { expect tab.stored(:unsent, "study") == theirs }

  is_warned = tab.screen().contains("couldn’t be saved")
  progress = css(".prompt, #summary")
  before = tab.texts(progress)
  tab.reload()
  expect is_warned == (tab.texts(progress) != before)
  expect is_warned == (trouble is :full | :overtaken | :melted_elsewhere)
}

fn open_old_save() -> BrowserTab {
  tab = open_blank_tab()
  tab.store(:local, "study", paused_in_first_round(2))
  tab.visit("/")
  tab.set_frame_rate(5)
  tab
}

test "a study that was saved in `:local` by an older page goes on" {
  tab = open_old_save()
  tab.click("Continue")
  answer(tab, 0)
  answer(tab, 50)
  tab.reload()
  expect tab.is_visible("3 of 37 feathers sealed") and saved_round(tab).needles == [66, 172, 50]
}

test "until its own first save, the page follows an older one that's still being played" {
  tab = open_old_save()
  tab.store(:local, "study", paused_in_first_round(3), is_heard: each(true, false))
  tab.click("Continue")
  answer(tab, 0)
  answer(tab, 50)
  expect saved_round(tab).needles == [66, 172, 15, 50]
}

test "starting over melts an older page's study too" {
  tab = open_old_save()
  tab.click("Start over")
  tab.click("Melt it")
  tab.reload()
  expect tab.is_visible("Begin") and tab.stored(:local, "study") == `{"finished":[]}`
}
