import test_tabs { BrowserTab, css, open_blank_tab, wait }
import ./helpers/driving { answer, open_page, open_saved, point_toward, wait_for_needle }
import ./helpers/fixtures { drawn_misses, paused_in_first_round, pushed_misses, study_text }
import ./helpers/reading { color_on_knot, heading, is_blue, needle_of, saved_round, saved_study }
import ./rules/sequence
import ./rules/tilt

with test_tabs

fn shows_feather(tab: BrowserTab, tilt: Tilt) -> Bool {
  is_blue(color_on_knot(tab, tilt, 120.0))
    and color_on_knot(tab, tilt + 180, 125.0).a > 200
    and color_on_knot(tab, tilt + 177, 125.0).a == 0
    and color_on_knot(tab, tilt + 183, 125.0).a == 0
}

fn after_two_answers() -> BrowserTab {
  tab = open_page()
  tab.click("Begin")
  answer(tab, 20)
  answer(tab, 300)
  tab
}

test "the planned feather lands, and then the resin hides all of it" {
  tab = after_two_answers()
  tab.set_frame_rate(20)
  planned = saved_round(tab).sequence.tilts[2]
  wait(1250ms)
  expect shows_feather(tab, planned)
  wait(700ms)
  for distance in [-130.0, -60.0, 0.0, 60.0, 130.0] {
    expect color_on_knot(tab, planned, distance).r > 190
  }

  // It's still hidden while the needle is turned across it.
  wait(1s)
  point_toward(tab, planned + 90)
  tab.pointer_down()
  wait(200ms)
  expect needle_of(tab) == tilt.turn_between(0, (planned + 90) % 360)
  for distance in [-130.0, -60.0, 60.0, 130.0] {
    expect color_on_knot(tab, planned, distance).r > 190
  }
}

test "the feather is seen lying still even if every frame stalls for a second" {
  tab = open_page()
  tab.set_frame_rate(1)
  tab.click("Begin")
  planned = saved_round(tab).sequence.tilts[0]
  var was_seen = false
  for _ in 0..16 {
    wait(1s)
    if shows_feather(tab, planned) { was_seen = true }
  }

  expect was_seen and tab.is_enabled("Seal it")
}

test "each player, each fresh start and each further round gets its own start and order" {
  var dealt = List<List<Tilt>>()
  for browser in ["ann", "bo"] {
    tab = test_tabs.open_tab("/", browser: browser)
    tab.click("Begin")
    dealt.push(saved_round(tab).sequence.tilts)
    tab.click("Pause")
    tab.click("Start over")
    tab.click("Melt it")
    tab.click("Begin")
    dealt.push(saved_round(tab).sequence.tilts)
  }

  returning = open_saved(study_text([drawn_misses]))
  returning.click("Add 37 more feathers")
  dealt.push(saved_round(returning).sequence.tilts)
  dealt.push(saved_study(returning).finished[0].sequence.tilts)

  expect Set.of(dealt.map(tilts => tilts[0])).size == 6
  expect Set.of(dealt.map(tilts => sequence.steps_of(tilts))).size == 6
}

test "the needle starts somewhere new for each feather" {
  tab = after_two_answers()
  var offsets = Set<Int>(), starts = Set<Int>()
  for feather in saved_round(tab).sequence.tilts[2..5] {
    wait_for_needle(tab)
    starts.add(needle_of(tab))
    offsets.add((needle_of(tab) - feather).floor_mod(180))
    tab.press("space")
  }

  expect starts.size == 3 and offsets.size == 3
}

test "any break keeps the answers, and the last feather falls again before the next" {
  set_time_limit(120s)
  tab = after_two_answers()
  match each(0..4) {
    0 => tab.press_in("Pause", "space")
    1 => tab.press("escape")
    2 => tab.reload()
    else => {
      tab.hide()
      tab.show()
    }
  }

  expect tab.is_visible("2 of 37 feathers sealed") and tab.screen().contains("already kept")
  tab.set_frame_rate(10)
  tab.click("Continue")
  expect heading(tab) == "Warm-up: feather 2, then 3"
  wait(1400ms)
  expect shows_feather(tab, saved_round(tab).sequence.tilts[1])
  answer(tab, 77)
  expect heading(tab) == "Feather 3 of 37" and saved_round(tab).needles == [20, 300]
}

test "a missed first feather falls again, and then Space seals it" {
  tab = open_page()
  tab.click("Begin")
  wait_for_needle(tab)
  point_toward(tab, 40)
  tab.pointer_down()
  tab.pointer_up()
  tab.set_frame_rate(20)
  wait(400ms)
  expect color_on_knot(tab, 40, 50.0).a == 255
  tab.click("I missed it")
  wait(300ms)
  expect color_on_knot(tab, 40, 50.0).a == 0 and heading(tab) == "Feather 1 of 37"
  wait(950ms)
  expect shows_feather(tab, saved_round(tab).sequence.tilts[0])
  expect saved_round(tab).needles.is_empty()
  wait(1500ms)
  tab.press("space")
  expect heading(tab) == "Feather 2 of 37" and saved_round(tab).needles.size == 1
}

test "the needle starts somewhere new after each miss" {
  tab = open_page()
  tab.click("Begin")
  var starts = Set.of([needle_of(tab)])
  for _ in 0..3 {
    wait_for_needle(tab)
    tab.press("m")
    starts.add(needle_of(tab))
  }

  expect starts.size == 4
}

test "a missed warm-up falls again, still as a warm-up" {
  tab = open_saved(paused_in_first_round(5))
  before = saved_round(tab)
  tab.click("Continue")
  wait_for_needle(tab)
  tab.set_frame_rate(10)
  tab.click("I missed it")
  wait(1300ms)
  expect heading(tab) == "Warm-up: feather 5, then 6"
  expect shows_feather(tab, fixtures.tilts[4])
  answer(tab, 77)
  expect heading(tab) == "Feather 6 of 37" and saved_round(tab) == before
}

test "a measured feather that's missed falls again after the one before it" {
  set_time_limit(120s)
  tab = after_two_answers()
  tilts = saved_round(tab).sequence.tilts
  wait_for_needle(tab)
  tab.set_frame_rate(10)
  tab.click("I missed it")
  wait(1300ms)
  expect heading(tab) == "Warm-up: feather 2, then 3" and shows_feather(tab, tilts[1])
  answer(tab, 77)
  wait(1300ms)
  expect heading(tab) == "Feather 3 of 37" and shows_feather(tab, tilts[2])
  expect saved_round(tab).needles == [20, 300]
  answer(tab, 50)
  expect heading(tab) == "Feather 4 of 37" and saved_round(tab).needles == [20, 300, 50]
}

test "the warm-up after missing feather 6 says that it's feather 5, even if it's missed too" {
  set_time_limit(120s)
  tab = open_saved(paused_in_first_round(5))
  before = saved_round(tab)
  tab.click("Continue")
  answer(tab, 77)
  expect heading(tab) == "Feather 6 of 37"
  tab.set_frame_rate(10)
  for _ in 0..2 {
    wait_for_needle(tab)
    tab.click("I missed it")
    wait(1300ms)
    expect heading(tab) == "Warm-up: feather 5, then 6" and shows_feather(tab, fixtures.tilts[4])
  }

  answer(tab, 77)
  expect heading(tab) == "Feather 6 of 37" and saved_round(tab) == before
}

type Interruption = miss | pause | reload | hiding

test "however a round is interrupted, each heading has the number of the feather that falls" {
  set_time_limit(180s)
  answers = each(1, 18, 36)
  tab = open_saved(paused_in_first_round(answers))
  tab.click("Continue")
  answer(tab, 77)
  wait_for_needle(tab)
  match each(Interruption.all) {
    :miss => tab.press("m")
    :pause => tab.click("Pause")
    :reload => tab.reload()
    :hiding => {
      tab.hide()
      tab.show()
    }
  }

  tab.set_frame_rate(10)
  if tab.is_visible("Continue") { tab.click("Continue") }
  wait(1300ms)
  expect heading(tab) == "Warm-up: feather {answers}, then {answers + 1}"
  expect shows_feather(tab, fixtures.tilts[answers - 1])
  answer(tab, 77)
  wait(1300ms)
  expect heading(tab) == "Feather {answers + 1} of 37"
  expect shows_feather(tab, fixtures.tilts[answers])
}

test "the longest heading is wholly in view beside Pause on a small phone" {
  tab = open_saved(paused_in_first_round(36))
  tab.resize(320, 568)
  tab.click("Continue")
  expect heading(tab) == "Warm-up: feather 36, then 37"
  (words, pause) = (tab.bounding_box(css("h1")), tab.bounding_box("Pause"))
  expect 0.0 <= words.x and words.x + words.width <= pause.x and pause.x + pause.width <= 320.0
  expect 0.0 <= words.y and not words.overlaps(tab.bounding_box("Needle"))
  expect not tab.overflows_horizontally(css("h1, .bar, .bar button"))
}

fn download_answers(tab: BrowserTab) -> Text {
  tab.click("Save my answers")
  tab.type("Your name", "Ann")
  tab.click("Download")
  tab.downloads()[0].text()
}

test "misses leave no mark on the results or the file" {
  set_time_limit(300s)
  tab = open_saved(study_text([drawn_misses]))
  tab.click("Add 37 more feathers")
  (begun, tilts) = (tab.stored(:unsent, "study"), saved_round(tab).sequence.tilts)
  for key in ["m", "shift+M", "m"] {
    wait_for_needle(tab)
    tab.press(key)
    expect tab.is_disabled("Seal it") and heading(tab) == "Feather 1 of 37"
  }

  for i, feather in tilts { answer(tab, feather + i % 7) }
  (results, file) = (tab.screen(), download_answers(tab))
  expect saved_study(tab).finished.size == 2
  tab.close()

  twin = open_saved(begun else panic("no study is saved"))
  twin.click("Continue")
  for i, feather in tilts { answer(twin, feather + i % 7) }
  expect twin.screen() == results and download_answers(twin) == file
}

test "the answer that ends a round is saved too" {
  tab = open_saved(paused_in_first_round(36))
  tab.click("Continue")
  answer(tab, 0)
  answer(tab, 64)
  tab.reload()
  expect heading(tab) == "The answers lean toward the feather before"
  expect saved_study(tab).finished[0].needles[36] == 64
}

test "starting over asks first" {
  tab = after_two_answers()
  tab.click("Pause")
  tab.click("Start over")
  tab.click("Cancel")
  expect saved_round(tab).needles.size == 2
  tab.click("Start over")
  tab.click("Melt it")
  tab.reload()
  expect tab.is_visible("Begin")
}

test "a second tab takes over the round, and the first follows it" {
  set_time_limit(120s)
  first = after_two_answers()
  second = open_page()
  second.click("Continue")
  answer(second, 0)
  answer(second, 50)
  expect first.is_visible("3 of 37 feathers sealed")
  expect saved_round(first).needles == [20, 300, 50]
}

test "the game can be played when what's saved is damaged and nothing more can be saved" {
  tab = open_saved(`{"finished":[{"sequence":{"tilts":[1,2]},"needles":[]}]}`)
  tab.set_storage_full(true)
  tab.click("Begin")
  answer(tab, 20)
  expect heading(tab) == "Feather 2 of 37"
}

test "a saved study that can't be read is set aside, and not written over" {
  damaged = study_text([drawn_misses]).replace("[70,", "[71,")
  tab = open_saved(damaged)
  tab.click("Begin")
  expect heading(tab) == "Feather 1 of 37" and tab.stored(:unsent, "study.unread") == damaged
}

test "two tabs that seal the same feather leave one answer to it" {
  set_time_limit(120s)
  first = after_two_answers()
  second = open_page()
  second.click("Continue")
  answer(second, 0)
  wait_for_needle(second)
  sealed = needle_of(first)
  first.press("space")
  second.press("space")
  expect saved_round(second).needles.size == 3
  expect tilt.turn_between(0, saved_round(second).needles[2]) == sealed
  expect heading(first) == "Feather 4 of 37"

  // The second tab had paused by then, so its key pressed Continue.
  expect heading(second) == "Warm-up: feather 3, then 4"
}

test "a tab that slept through another's round doesn't overwrite it" {
  tab = open_page()
  tab.store(:unsent, "study", study_text([drawn_misses]), is_heard: false)
  tab.click("Begin")
  expect saved_study(tab).finished.size == 1 and heading(tab) == "Feather 1 of 37"
}

test "the string has a bead for each sealed feather" {
  tab = after_two_answers()
  wait(1s)

  // These points are just above the string, at the second bead's place and the third's.
  expect tab.color_at(test_tabs.css("#stage"), 172.0, 707.0).a == 255
  expect tab.color_at(test_tabs.css("#stage"), 199.0, 713.0).a == 0
}

test "nor does one that slept while a feather was waiting for its answer" {
  tab = after_two_answers()
  wait_for_needle(tab)
  tab.store(:unsent, "study", study_text([drawn_misses]), is_heard: false)
  tab.press("space")
  expect saved_study(tab).finished.size == 1 and saved_study(tab).current is none
  expect heading(tab) == "The answers lean toward the feather before"
}

test "a tab that slept through another's starting over doesn't bring the answers back" {
  tab = after_two_answers()
  wait_for_needle(tab)
  tab.store(:unsent, "study", "\{}", is_heard: false)
  tab.press("space")
  expect saved_study(tab) == Study() and tab.is_visible("Begin")
}

test "answers that couldn't be saved outlast a pause, and are saved once there's room" {
  set_time_limit(120s)
  tab = after_two_answers()
  tab.set_storage_full(true)
  answer(tab, 40)
  tab.click("Pause")
  tab.click("Continue")
  answer(tab, 77)
  answer(tab, 50)
  expect saved_round(tab).needles == [20, 300]
  tab.set_storage_full(false)
  answer(tab, 60)
  expect saved_round(tab).needles == [20, 300, 40, 50, 60]
}

test "starting over works when nothing more can be saved" {
  tab = after_two_answers()
  tab.set_storage_full(true)
  tab.click("Pause")
  tab.click("Start over")
  tab.click("Melt it")
  tab.click("Begin")
  expect heading(tab) == "Feather 1 of 37"
}

fn open_old_save() -> BrowserTab {
  tab = open_blank_tab()
  tab.store(:local, "study", paused_in_first_round(2))
  tab.visit("/")
  tab.set_frame_rate(5)
  tab
}

test "a study that was saved in `:local` by an older page goes on" {
  tab = open_old_save()
  tab.click("Continue")
  answer(tab, 0)
  answer(tab, 50)
  tab.reload()
  expect tab.is_visible("3 of 37 feathers sealed") and saved_round(tab).needles == [66, 172, 50]
}

test "until its own first save, the page follows an older one that's still being played" {
  tab = open_old_save()
  tab.store(:local, "study", paused_in_first_round(3), is_heard: each(true, false))
  tab.click("Continue")
  answer(tab, 0)
  answer(tab, 50)
  expect saved_round(tab).needles == [66, 172, 15, 50]
}

test "starting over melts an older page's study too" {
  tab = open_old_save()
  tab.click("Start over")
  tab.click("Melt it")
  tab.reload()
  expect tab.is_visible("Begin") and tab.stored(:local, "study") == `{"finished":[]}`
}

test "a player whose answer couldn't be saved isn't told that it's kept" {
  tab = after_two_answers()
  tab.set_storage_full(true)
  answer(tab, 40)
  tab.click("Dismiss")
  answer(tab, 50)
  tab.click("Pause")
  expect saved_round(tab).needles == [20, 300]
  expect not tab.screen().contains("already kept") and tab.screen().contains("couldn’t be saved")
}

type Trouble = no_trouble | full | full_for_a_while | overtaken | melted_elsewhere

test "whenever play stops, the page warns exactly if a reload would lose answers" {
  set_time_limit(120s)
  (trouble, ends_round) = (each(Trouble.all), each(false, true))
  tab = open_saved(paused_in_first_round(if ends_round { 35 } else { 2 }))
  tab.click("Continue")
  answer(tab, 0)
  tab.set_storage_full(trouble != :no_trouble)
  answer(tab, 40)
  if trouble != :no_trouble { tab.click("Dismiss") }
  tab.set_storage_full(trouble == :full)
  theirs = match trouble {
    :overtaken => some(study_text([pushed_misses]))
    :melted_elsewhere => some("\{}")
    else => none
  }

  if theirs is not none { tab.store(:unsent, "study", theirs) }
  answer(tab, 50)
  if not ends_round { tab.click("Pause") }
  if theirs is not none { expect tab.stored(:unsent, "study") == theirs }

  is_warned = tab.screen().contains("couldn’t be saved")
  progress = test_tabs.css(".prompt, #summary")
  before = tab.texts(progress)
  tab.reload()
  expect is_warned == (tab.texts(progress) != before)
  expect is_warned == (trouble is :full | :overtaken | :melted_elsewhere)
}
