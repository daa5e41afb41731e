// A round that goes as planned. The play_ files cover missed feathers, breaks and saving.
import test_tabs { css, open_tab, wait }
import ./helpers/driving { after_two_answers, open_page, open_saved, point_toward, wait_for_needle }
import ./helpers/fixtures { drawn_misses, study_text }
import ./helpers/reading {
  Hue, color_on_knot, needle_of, saved_round, saved_study, shows_feather, vane_hue,
}
import ./rules/sequence
import ./rules/tilt

with test_tabs

test "the planned feather lands, and then the resin hides all of it" {
  tab = after_two_answers()
  tab.set_frame_rate(20)
  planned = saved_round(tab).sequence.tilts[2]
  wait(1250ms)
  expect shows_feather(tab, planned)
  wait(700ms)
  for distance in [-130.0, -60.0, 0.0, 60.0, 130.0] {
    expect color_on_knot(tab, planned, distance).r > 190
  }

  // It's still hidden while the needle is turned across it.
  wait(1s)
  point_toward(tab, planned + 90)
  tab.pointer_down()
  wait(200ms)
  expect needle_of(tab) == tilt.turn_between(0, (planned + 90) % 360)
  for distance in [-130.0, -60.0, 60.0, 130.0] {
    expect color_on_knot(tab, planned, distance).r > 190
  }
}

test "the feather is seen lying still even if every frame stalls for a second" {
  tab = open_page()
  tab.set_frame_rate(1)
  tab.click("Begin")
  planned = saved_round(tab).sequence.tilts[0]
  var was_seen = false
  for _ in 0..16 {
    wait(1s)
    if shows_feather(tab, planned) { was_seen = true }
  }

  expect was_seen and tab.is_enabled("Seal it")
}

test "feathers fall blue in the first round, green in the second and red in the third" {
  (finished, hue) = each((0, Hue.blue), (1, Hue.green), (2, Hue.red))
  tab = open_saved(study_text(List.filled(finished, drawn_misses)))
  tab.set_frame_rate(10)
  tab.click(if finished == 0 { "Begin" } else { "Add 37 more feathers" })
  wait(1400ms)
  expect vane_hue(color_on_knot(tab, saved_round(tab).sequence.tilts[0], 120.0)) == hue
}

test "each player, each fresh start and each further round gets its own start and order" {
  var dealt = List<List<Tilt>>()
  for browser in ["ann", "bo"] {
    tab = open_tab("/", browser: browser)
    tab.click("Begin")
    dealt.push(saved_round(tab).sequence.tilts)
    tab.click("Pause")
    tab.click("Start over")
    tab.click("Melt it")
    tab.click("Begin")
    dealt.push(saved_round(tab).sequence.tilts)
  }

  returning = open_saved(study_text([drawn_misses]))
  returning.click("Add 37 more feathers")
  dealt.push(saved_round(returning).sequence.tilts)
  dealt.push(saved_study(returning).finished[0].sequence.tilts)

  expect Set.of(dealt.map(tilts => tilts[0])).size == 6
  expect Set.of(dealt.map(tilts => sequence.steps_of(tilts))).size == 6
}

test "the needle starts somewhere new for each feather" {
  tab = after_two_answers()
  var offsets = Set<Int>(), starts = Set<Int>()
  for feather in saved_round(tab).sequence.tilts[2..5] {
    wait_for_needle(tab)
    starts.add(needle_of(tab))
    offsets.add((needle_of(tab) - feather).floor_mod(180))
    tab.press("space")
  }

  expect starts.size == 3 and offsets.size == 3
}

test "the string has a bead for each sealed feather" {
  tab = after_two_answers()
  wait(1s)

  // These points are just above the string, at the second bead's place and the third's.
  expect tab.color_at(css("#stage"), 172.0, 707.0).a == 255
  expect tab.color_at(css("#stage"), 199.0, 713.0).a == 0
}
