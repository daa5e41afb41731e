import test_tabs { BrowserTab, role }
import ../helpers/driving { open_page, open_saved }
import ../helpers/fixtures { paused_in_second_round }
import ../helpers/reading { saved_study }
import ../rules/player

with test_tabs

fn asked_for_a_name() -> BrowserTab {
  tab = open_saved(paused_in_second_round(10))
  tab.click("Results so far")
  tab.click("Save my answers")
  tab
}

test "the file has the trimmed name and the finished rounds, and the study is left as it was" {
  tab = asked_for_a_name()
  before = saved_study(tab)
  tab.type("Your name", "  Ann ")
  expect tab.downloads().is_empty()
  tab.click("Download")
  [file] = tab.downloads() else panic("one file is downloaded")
  saved = player.read_file(file.text())
  expect file.name == "Feathers in Amber - Ann.json" and file.text().contains(`"name":"Ann"`)
  expect saved.rounds == before.finished and tab.count(role(:dialog)) == 0
  tab.reload()
  expect saved_study(tab) == before and tab.is_visible("10 of 37 feathers sealed")
}

test "a name of only spaces, or of 31 characters, downloads nothing" {
  tab = asked_for_a_name()
  tab.type("Your name", each("   ", "x".repeat(31)))
  tab.press("enter")
  expect tab.downloads().is_empty() and tab.is_visible("A name has to be 1 to 30 characters long.")
  tab.type("Your name", "x".repeat(30))
  tab.press("enter")
  expect tab.downloads().size == 1
}

test "nor does canceling" {
  tab = asked_for_a_name()
  tab.type("Your name", "Ann")
  tab.click("Cancel")
  expect tab.downloads().is_empty() and tab.count(role(:dialog)) == 0
}

test "M can be typed in a name" {
  tab = asked_for_a_name()
  for key in ["shift+M", "u", "m"] { tab.press(key) }
  expect tab.value("Your name") == "Mum"
}

test "the example can't be saved" {
  tab = open_page()
  tab.click("See an example")
  expect tab.is_visible("Try it yourself") and not tab.is_visible("Save my answers")
}
