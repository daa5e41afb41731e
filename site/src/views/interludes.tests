import test_tabs { BrowserTab, TestColor, css, wait }
import ../helpers/driving { answer, open_page, wait_for_needle }
import ../helpers/reading { color_on_knot, heading, is_blue, summary, toward }

with test_tabs

// Finds a feather's tilt from the picture alone, by the middle of the blue near its tip.
fn seen_tilt(tab: BrowserTab) -> Int {
  rough = List.filled_by(36, i => i * 10).first_where(at => is_blue(color_on_knot(tab, at, 120.0)))
    else panic("no feather shows")
  quill =
    List.filled_by(41, i => rough - 20 + i).filter(at => color_on_knot(tab, at, -125.0).a > 128)
  quill[quill.size / 2]
}

// The color on a feather of the close-up, which stands toward `side` of the knot's middle.
fn on_vane(tab: BrowserTab, side: Int, degrees: Int) -> TestColor {
  (aside, along) = (toward(side, 49.0), toward(degrees, 100.0))
  tab.color_at(css("#stage"), 640.0 + aside.0 + along.0, 344.0 + aside.1 + along.1)
}

test "a practice feather shows its ghost and the size of the miss, and isn't saved" {
  tab = open_page()
  tab.set_frame_rate(10)
  tab.click("Try one first")
  wait(1400ms)
  tilt = seen_tilt(tab)
  answer(tab, tilt + 180 + 40)
  expect heading(tab) == "40° off"
  wait(200ms)
  ghost = on_vane(tab, tilt + 90, tilt + 40)
  expect is_blue(on_vane(tab, tilt - 90, tilt)) and ghost.r > 240 and ghost.b > 180
  expect tab.stored(:unsent, "study") is none
  tab.click("Begin")
  expect heading(tab) == "Feather 1 of 37"
}

test "a missed practice feather falls again, and is reviewed only once it's sealed" {
  tab = open_page()
  tab.set_frame_rate(10)
  tab.click("Try one first")
  wait(1400ms)
  tilt = seen_tilt(tab)
  wait_for_needle(tab)
  tab.press("m")
  wait(1300ms)
  expect heading(tab) == "A practice feather" and seen_tilt(tab) == tilt
  answer(tab, tilt + 5)
  expect heading(tab) == "5° off" and tab.stored(:unsent, "study") is none
}

test "holding the key that sealed a practice feather doesn't skip its review" {
  key = each("enter", "space")
  tab = open_page()
  tab.click("Try one first")
  wait_for_needle(tab)
  tab.key_down(key)
  tab.key_repeat(key)
  tab.key_up(key)
  expect tab.is_visible("Try another")
}

test "Back or Escape leaves a practice feather for the first screen, and saves nothing" {
  tab = open_page()
  tab.click("Try one first")
  wait_for_needle(tab)
  if each(false, true) { tab.press("escape") } else { tab.click("Back") }
  expect heading(tab) == "Feathers in Amber" and tab.stored(:unsent, "study") is none

  // README.md explains these figures.
  tab.click("See an example")
  expect summary(tab)
    == "When the last feather lay about 25° from the new one, it drew the needle 4.7° toward itself. "
      + "Of 999 shuffled orders of the same answers, none leaned as hard."
}
