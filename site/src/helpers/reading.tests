// Helpers that read back what a tab shows or has saved, and change nothing. The places and colors
// are the tests' own figures, so that a slip in paint/ can't change them too.
import json
import math { pi }
import test_tabs { BrowserTab, TestColor, css }
import ../rules/round { Round }
import ../rules/study { Study }

pub const honey = TestColor { r: 246, g: 183, b: 60, a: 255 }
pub const cream = TestColor { r: 247, g: 236, b: 214, a: 255 }

pub fn needle_of(tab: BrowserTab) -> Int {
  tab.attribute("Needle", "aria-valuenow")?.to_int() else panic("the needle has no value")
}

pub fn heading(tab: BrowserTab) -> Text { tab.texts(css("h1")).join("") }
pub fn summary(tab: BrowserTab) -> Text { tab.texts(css("#summary")).join("") }
pub fn story(tab: BrowserTab) -> Text { tab.texts(css(".gallery [role=status]")).join("") }

pub fn saved_study(tab: BrowserTab) -> Study {
  json.try_decode<Study>(tab.stored(:unsent, "study") else "") else panic("no study is saved")
}

pub fn saved_round(tab: BrowserTab) -> Round {
  saved_study(tab).current else panic("no round is under way")
}

// A point that's `distance` from the origin, in the direction of a tilt.
pub fn toward(degrees: Int, distance: F64) -> (F64, F64) {
  angle = F64(degrees) * pi / 180.0
  (distance * angle.sin(), -distance * angle.cos())
}

// The knot is at (640, 344), and its radius is 168.
pub fn color_on_knot(tab: BrowserTab, degrees: Int, distance: F64) -> TestColor {
  (x, y) = toward(degrees, distance)
  tab.color_at(css("#stage"), 640.0 + x, 344.0 + y)
}

pub fn is_blue(color: TestColor) -> Bool { color.a > 200 and color.b > color.r + 10 }

pub type Hue = blue | green | red

// Amber is strongest in red too, but has more green than blue.
pub fn vane_hue(color: TestColor) -> Hue? {
  if color.a <= 200 { return none }
  if color.b > max(color.r, color.g) { return :blue }
  if color.g > max(color.r, color.b) { return :green }
  if color.r > color.b > color.g { :red } else { none }
}

pub fn shows_feather(tab: BrowserTab, tilt: Int) -> Bool {
  is_blue(color_on_knot(tab, tilt, 120.0))
    and color_on_knot(tab, tilt + 180, 125.0).a > 200
    and color_on_knot(tab, tilt + 177, 125.0).a == 0
    and color_on_knot(tab, tilt + 183, 125.0).a == 0
}

// Both `across` and `up` run from -1 to 1 within the chart's frame.
pub fn color_in(tab: BrowserTab, chart: Str, across: F64, up: F64) -> TestColor {
  box = tab.bounding_box(css(chart))
  x = 38.0 + (1.0 + across) / 2.0 * (box.width - 54.0)
  margin = if chart == "#curve" { 16.0 } else { 0.0 }
  y = 12.0 + margin + (1.0 - up) / 2.0 * (box.height - 38.0 - 2.0 * margin)
  tab.color_at(css(chart), x, y)
}
