// Helpers that open the page, and work it as a person would, in a window of 1280 by 800.
import test_tabs { BrowserTab, css, open_tab, wait }
import ./fixtures { study_text }
import ./reading { toward }

pub fn open_page() -> BrowserTab {
  tab = open_tab("/")
  tab.set_frame_rate(5)
  tab
}

pub fn open_saved(text: Str) -> BrowserTab {
  // A test can only reach `:unsent` through a page that's open.
  tab = open_tab("/")
  tab.store(:unsent, "study", text, is_heard: false)
  tab.reload()
  tab.set_frame_rate(5)
  tab
}

pub fn open_results(rounds: [List<Int>]) -> BrowserTab {
  tab = open_saved(study_text(rounds))
  wait(3600ms)
  tab
}

pub fn open_group(browser: Str = "tab") -> BrowserTab {
  tab = open_tab("/", browser: browser)
  tab.set_frame_rate(5)
  tab.click("Measure a group")
  tab
}

pub fn on_dial(degrees: Int) -> (F64, F64) {
  (x, y) = toward(degrees, 200.0)
  (218.4 + x, 218.4 + y)
}

pub fn point_toward(tab: BrowserTab, degrees: Int) {
  (x, y) = on_dial(degrees)
  tab.point_at("Needle", x, y)
}

pub fn wait_for_needle(tab: BrowserTab) {
  wait(3200ms)
  expect tab.is_enabled("Seal it")
}

pub fn answer(tab: BrowserTab, degrees: Int) {
  wait_for_needle(tab)
  point_toward(tab, degrees)
  tab.pointer_down()
  tab.pointer_up()
  tab.press("space")
}

pub fn after_two_answers() -> BrowserTab {
  tab = open_page()
  tab.click("Begin")
  answer(tab, 20)
  answer(tab, 300)
  tab
}

// Drops the files on the group all at once. Each has a name and a text.
pub fn drop(tab: BrowserTab, files: [(Text, Text)]) {
  for (name, text) in files { tab.add_file(name, "application/json", text.bytes) }
  tab.drop_files(css(".drop-zone"), files.map(file => file.0[..]))
}
