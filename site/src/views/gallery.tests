import test_tabs { BoundingBox, BrowserTab, TestColor, css, wait }
import ../helpers/driving { open_results, open_saved }
import ../helpers/fixtures { drawn_misses, pushed_misses, study_text, tilts }
import ../helpers/reading { Hue, is_blue, story, toward, vane_hue }

with test_tabs

fn cloudiness(tab: BrowserTab, index: Int) -> Int {
  (frame, drop) = (tab.bounding_box(css("#cloud")), tab.bounding_box("Feather {index + 1}"))
  radius = drop.width / 2.0
  tab.color_at(css("#cloud"), drop.x - frame.x + radius, drop.y - frame.y + radius).a
}

// The color on the vane of a feather that lies `aside` of the middle of its drop.
fn vane_color(tab: BrowserTab, index: Int, aside: F64, degrees: Int) -> TestColor {
  (frame, drop) = (tab.bounding_box(css("#brooch")), tab.bounding_box("Feather {index + 1}"))
  radius = drop.width / 2.0
  (across, along) = (toward(tilts[index] + 90, aside * radius), toward(degrees, 0.5 * radius))
  x = drop.x - frame.x + radius + across.0 + along.0
  y = drop.y - frame.y + radius + across.1 + along.1
  tab.color_at(css("#brooch"), x, y)
}

fn pin_color(tab: BrowserTab, degrees: Int) -> TestColor {
  width = tab.bounding_box(css("#close-up")).width
  (x, y) = toward(degrees, width * 0.464)
  tab.color_at(css("#close-up"), width / 2.0 + x, width / 2.0 + y)
}

// Each pair is a tilt, and how far to go across it or along it in radiuses of the drop.
fn close_up_color(tab: BrowserTab, width: F64, across: (Int, F64), along: (Int, F64)) -> TestColor {
  radius = width * 132.0 / 310.0
  (aside, ahead) = (toward(across.0 + 90, across.1 * radius), toward(along.0, along.1 * radius))
  tab.color_at(css("#close-up"), width / 2.0 + aside.0 + ahead.0, width / 2.0 + aside.1 + ahead.1)
}

test "the amber clears to show every true feather beside its ghost" {
  tab = open_saved(study_text([drawn_misses]))
  expect cloudiness(tab, 36) == 255
  wait(3600ms)
  expect cloudiness(tab, 0) == 0 and cloudiness(tab, 36) == 0
  for index, miss in drawn_misses {
    aside = if miss < 0 { -0.18 } else { 0.18 }
    ghost = vane_color(tab, index, aside, tilts[index] + miss)
    expect is_blue(vane_color(tab, index, -aside, tilts[index]))
    expect ghost.r > 230 and ghost.b > 170
  }
}

test "picking a drop tells its story, and pins its three tilts in the close-up" {
  tab = open_results([drawn_misses])
  expect story(tab)
    == "Feather 3 lay 25° right, and the one before lay 5° left. Its ghost leans 10° toward that one."
  tab.click("Feather 2")
  expect story(tab).ends_with("70° right. Its ghost leans 3° away from that one.")
  tab.click("Feather 1")
  expect story(tab) == "Feather 1 lay 70° right. None fell before it, so its ghost isn’t measured."
  tab.click("Feather 33")
  expect story(tab).ends_with("Its ghost is exact.")

  tab.click("Feather 30")
  expect is_blue(pin_color(tab, 315))
  expect pin_color(tab, 315 + 64) == TestColor { r: 255, g: 250, b: 240, a: 255 }
  expect pin_color(tab, 14) == TestColor { r: 58, g: 26, b: 5, a: 255 }
}

test "the close-up shows the whole of both feather and ghost, however small the miss" {
  tab = open_results([drawn_misses])
  width = tab.bounding_box(css("#close-up")).width

  // These miss by 0, 1, -3 and 7 degrees.
  for index in [32, 8, 1, 15] {
    tab.click("Feather {index + 1}")
    (tilt, miss) = (tilts[index], drawn_misses[index])
    aside = if miss < 0 { -0.29 } else { 0.29 }
    for along in [-0.3, 0.0, 0.4] {
      for vane in [-0.06, 0.06] {
        expect is_blue(close_up_color(tab, width, (tilt, -aside + vane), (tilt, along)))
        ghost = close_up_color(tab, width, (tilt, aside + vane), (tilt + miss, along))
        expect ghost.r > 220 and ghost.b > 150
      }
    }
  }
}

test "each drop has its number, and a sign for the way that its ghost leaned" {
  tab = open_results([drawn_misses])
  tab.resize(each(360, 1280), 800)
  expect tab.texts(css(".drop-number")) == List.filled_by(37, i => "{i + 1}")

  // The first ghost isn't measured, and the 33rd is exact.
  var marks = List<Text>(), marked = List<Int>()
  for i in 1..37 {
    if drawn_misses[i] == 0 { continue }
    was_clockwise = (tilts[i - 1] - tilts[i]).floor_mod(360) < 180
    marks.push(if was_clockwise == (drawn_misses[i] > 0) { "+" } else { "−" })
    marked.push(i)
  }

  expect tab.texts(css(".brooch .mark")) == marks and marks[..2] == ["−", "+"]
  drops = tab.bounding_boxes(css(".brooch input"))
  for i, box in tab.bounding_boxes(css(".drop-number")) { expect is_centered_on(box, drops[i]) }
  for i, box in tab.bounding_boxes(css(".brooch .mark")) {
    expect is_centered_on(box, drops[marked[i]])
  }
}

fn is_centered_on(box: BoundingBox, drop: BoundingBox) -> Bool {
  across = box.x + box.width / 2.0 - drop.x - drop.width / 2.0
  across.hypot(box.y + box.height / 2.0 - drop.y - drop.height / 2.0) < drop.width / 2.0
}

test "each round has a tab, and the latest is shown first" {
  tab = open_results([drawn_misses, pushed_misses])
  expect story(tab).ends_with("away from that one.")
  tab.click("Round 1")
  expect story(tab).ends_with("10° toward that one.")
}

test "the first round's feathers are blue, the second's green and the third's red" {
  tab = open_results([drawn_misses, drawn_misses, drawn_misses])
  for (round, hue) in [("Round 1", Hue.blue), ("Round 2", Hue.green), ("Round 3", Hue.red)] {
    tab.click(round)
    for index in [0, 18, 36] {
      aside = if drawn_misses[index] < 0 { 0.18 } else { -0.18 }
      expect vane_hue(vane_color(tab, index, aside, tilts[index])) == hue
    }
  }
}

test "the amber is clear at once for someone who prefers less motion" {
  tab = open_saved(study_text([drawn_misses]))
  tab.set_reduced_motion(true)
  tab.reload()
  expect cloudiness(tab, 36) == 0
}
