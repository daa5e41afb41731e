import test_tabs { BrowserTab, css, wait }
import ../helpers/driving { on_dial, open_page, open_saved, point_toward, wait_for_needle }
import ../helpers/fixtures { drawn_misses, paused_in_first_round, study_text }
import ../helpers/reading { color_on_knot, heading, needle_of, saved_study }

with test_tabs

fn aiming() -> BrowserTab {
  tab = open_page()
  tab.click("Begin")
  wait_for_needle(tab)
  tab
}

fn aimed_at(degrees: Int) -> BrowserTab {
  tab = aiming()
  point_toward(tab, degrees)
  tab.pointer_down()
  tab.pointer_up()
  tab
}

fn needle_name(tab: BrowserTab) -> Text? { tab.attribute("Needle", "aria-valuetext") }

test "the needle follows a drag, is drawn where it points, and stays when it's let go" {
  tab = aiming()
  point_toward(tab, 10)
  tab.pointer_down()
  point_toward(tab, 140)
  tab.pointer_up()
  point_toward(tab, 60)
  expect needle_name(tab) == "40° left"
  wait(400ms)
  expect color_on_knot(tab, 140, 50.0).r < 100 and color_on_knot(tab, 320, 50.0).r < 100
  expect color_on_knot(tab, 40, 50.0).r > 200
}

test "the arrow keys turn the needle by three degrees, or by one with Shift" {
  tab = aimed_at(0)
  tab.press("left")
  expect needle_of(tab) == -3
  tab.press("shift+right")
  expect needle_of(tab) == -2
}

test "up and down turn it too, and an arrow with Ctrl doesn't" {
  tab = aimed_at(0)
  for (key, name) in [
    ("up", "3° right"), ("shift+down", "2° right"), ("ctrl+right", "2° right"), ("down", "1° left"),
  ] {
    tab.press(key)
    expect needle_name(tab) == name
  }
}

test "from level, either arrow tips the needle to the other side" {
  (key, name) = each(("left", "87° right"), ("right", "87° left"))
  tab = aimed_at(each(90, 270))
  expect needle_name(tab) == "level"
  tab.press(key)
  expect needle_name(tab) == name
}

test "a press at the pivot leaves the needle alone, and one a little further out turns it" {
  tab = aimed_at(0)
  pivot = tab.bounding_box("Needle").width / 2.0
  for (distance, name) in [(5.0, "upright"), (15.0, "level")] {
    tab.point_at("Needle", pivot + distance, pivot)
    tab.pointer_down()
    tab.pointer_up()
    expect needle_name(tab) == name
  }
}

test "a second finger is ignored, and an interrupted touch seals nothing" {
  tab = aiming()
  tab.finger_down("Needle", on_dial(20).0, on_dial(20).1)
  tab.finger_down("Needle", on_dial(70).0, on_dial(70).1, finger: 2)
  expect needle_of(tab) == 20
  tab.cancel_touch()
  tab.finger_down("Needle", on_dial(45).0, on_dial(45).1, finger: 3)
  expect needle_of(tab) == 45 and heading(tab) == "Feather 1 of 37"
}

test "pressing twice, pressing early or holding the key seals only one feather" {
  tab = aiming()
  tab.press("enter")
  tab.key_down("space")
  expect heading(tab) == "Feather 2 of 37" and tab.is_disabled("Seal it")
  wait_for_needle(tab)
  tab.key_repeat("space")
  tab.key_up("space")
  expect heading(tab) == "Feather 2 of 37"
}

test "a drag that's still held when a feather is sealed doesn't take hold of the next needle" {
  tab = aiming()
  point_toward(tab, 30)
  tab.pointer_down()
  tab.press("space")
  wait_for_needle(tab)
  start = needle_of(tab)
  point_toward(tab, 31)
  expect start != 31 and needle_of(tab) == start
}

type Grip = mouse | finger

fn Grip.press(self, tab: BrowserTab, degrees: Int) {
  if self == :finger {
    return tab.finger_down("Needle", on_dial(degrees).0, on_dial(degrees).1)
  }

  point_toward(tab, degrees)
  tab.pointer_down()
}

fn Grip.slide(self, tab: BrowserTab, degrees: Int) {
  if self == :finger {
    return tab.finger_move("Needle", on_dial(degrees).0, on_dial(degrees).1)
  }

  point_toward(tab, degrees)
}

fn Grip.lift(self, tab: BrowserTab) {
  if self == :finger { tab.finger_up() } else { tab.pointer_up() }
}

test "however a trial ends, the next needle follows only a press that came after it" {
  set_time_limit(120s)
  grip = each(Grip.all)
  tab = aiming()
  grip.press(tab, 30)
  match each(0..6) {
    0 => tab.press("space")
    1 => tab.press("enter")
    2 => tab.press_in("Seal it", "enter")
    3 => tab.press("m")
    4 => tab.press_in("I missed it", "enter")
    else => {
      tab.press("escape")
      tab.press("enter")
    }
  }

  start = needle_of(tab)
  wait_for_needle(tab)
  grip.slide(tab, start + 40)
  expect needle_of(tab) == start
  grip.lift(tab)
  grip.press(tab, 50)
  grip.slide(tab, 70)
  expect needle_of(tab) == 70
}

test "a press that comes a little before the needle still takes hold of it" {
  tab = aiming()
  tab.press("space")
  wait(2s)
  grip = each(Grip.all)
  grip.press(tab, 50)
  wait_for_needle(tab)
  grip.slide(tab, 70)
  expect needle_of(tab) == 70
}

test "the keys still work after the button has been used" {
  tab = aiming()
  tab.click("Seal it")
  wait_for_needle(tab)
  tab.press("space")
  expect heading(tab) == "Feather 3 of 37"
}

test "the line of keys mentions M" {
  expect aiming().texts(css(".keys"))
    == ["Drag, or turn with ← → (Shift for fine). Space seals. Press M if you missed it."]
}

test "the line of keys is hidden in a window up to 640 high, where Space still seals" {
  tab = aiming()
  tab.resize(1280, 641)
  expect tab.is_visible(css(".keys"))
  tab.resize(1280, 640)
  expect not tab.is_visible(css(".keys"))
  tab.press("space")
  expect heading(tab) == "Feather 2 of 37"
}

test "Space seals after M, whichever button had the focus" {
  tab = aiming()
  tab.press_in(each("Pause", "Seal it", "I missed it"), "m")
  expect tab.is_disabled("Seal it")
  wait_for_needle(tab)
  tab.press("space")
  expect heading(tab) == "Feather 2 of 37"
}

test "a feather can't be missed while it's falling, lying, flooding or hidden" {
  tab = open_page()
  tab.set_frame_rate(20)
  tab.click("Begin")
  start = needle_of(tab)
  for time in [900ms, 400ms, 350ms, 750ms] {
    wait(time)
    expect tab.is_disabled("I missed it")
    tab.press_in("Pause", "m")
  }

  wait(400ms)
  expect tab.is_enabled("I missed it") and needle_of(tab) == start and tab.is_focused("Pause")
}

test "M does nothing with Ctrl, Alt or Meta" {
  tab = aiming()
  start = needle_of(tab)
  tab.press(each("ctrl+m", "alt+m", "meta+m"))
  expect tab.is_enabled("Seal it") and needle_of(tab) == start
}

test "nor on the first screen, the pause or the results" {
  tab = open_saved(each("\{}", paused_in_first_round(5), study_text([drawn_misses])))
  (screen, study) = (tab.screen(), saved_study(tab))
  tab.press("m")
  expect tab.screen() == screen and saved_study(tab) == study
}

test "holding M for ten seconds counts as one press" {
  tab = aiming()
  tab.key_down("m")
  start = needle_of(tab)
  for half_seconds in 1..=20 {
    wait(500ms)
    tab.key_repeat("m")
    expect tab.is_enabled("Seal it") == (half_seconds > 5) and needle_of(tab) == start
  }
}
