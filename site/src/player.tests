// Helpers that play the page as a person would, in a window of 1280 by 800.
import json
import math { pi }
import test_tabs { BrowserTab, TestColor, becomes_true, css, open_tab, wait }
import ./rules/round { Round }
import ./rules/study { Study }

// A point that's `distance` from the origin, in the direction of a tilt.
pub fn toward(degrees: Int, distance: F64) -> (F64, F64) {
  angle = F64(degrees) * pi / 180.0
  (distance * angle.sin(), -distance * angle.cos())
}

pub fn open_page() -> BrowserTab {
  tab = open_tab("/")
  tab.set_frame_rate(5)
  tab
}

// The knot is at (640, 344), and its radius is 168.
pub fn color_on_knot(tab: BrowserTab, degrees: Int, distance: F64) -> TestColor {
  (x, y) = toward(degrees, distance)
  tab.color_at(css("#stage"), 640.0 + x, 344.0 + y)
}

pub fn is_blue(color: TestColor) -> Bool { color.a > 200 and color.b > color.r + 10 }

pub fn on_dial(degrees: Int) -> (F64, F64) {
  (x, y) = toward(degrees, 200.0)
  (218.4 + x, 218.4 + y)
}

pub fn point_toward(tab: BrowserTab, degrees: Int) {
  (x, y) = on_dial(degrees)
  tab.point_at("Needle", x, y)
}

pub fn needle_of(tab: BrowserTab) -> Int {
  tab.attribute("Needle", "aria-valuenow")?.to_int() else panic("the needle has no value")
}

pub fn wait_for_needle(tab: BrowserTab) {
  wait(3200ms)
  expect tab.is_enabled("Seal it")
}

pub fn answer(tab: BrowserTab, degrees: Int) {
  wait_for_needle(tab)
  point_toward(tab, degrees)
  tab.pointer_down()
  tab.pointer_up()
  tab.press("space")
}

pub fn heading(tab: BrowserTab) -> Text { tab.texts(css("h1")).join("") }

pub fn saved_study(tab: BrowserTab) -> Study {
  json.try_decode<Study>(tab.stored(:unsent, "study") else "") else panic("no study is saved")
}

pub fn saved_round(tab: BrowserTab) -> Round {
  saved_study(tab).current else panic("no round is under way")
}
