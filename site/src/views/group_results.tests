import test_tabs { BrowserTab, TestColor, css }
import ../helpers/driving { drop, open_group }
import ../helpers/fixtures { file }
import ../helpers/reading { color_in, cream, honey, story, summary }
import ../rules/habit { Habit }
import ../rules/robot { Robot }

with test_tabs

const clear = "Clear the group’s amber"

fn ann() -> (Text, Text) { file("Ann", Robot { pull: 6.0 }, 1, 1) }
fn ben() -> (Text, Text) { file("Ben", Robot { pull: 2.0 }, 3, 2) }

fn cleared(files: [(Text, Text)], browser: Str = "tab") -> BrowserTab {
  tab = open_group(browser: browser)
  drop(tab, files)
  tab.click(clear)
  tab
}

fn verdict(tab: BrowserTab) -> Text { tab.texts(css("#group-verdict")).join("") }
fn counts(tab: BrowserTab) -> List<Text> { tab.texts(css(".stats dd")) }

fn on_curve(tab: BrowserTab, gap: F64, lean: F64) -> TestColor {
  color_in(tab, "#curve", gap / 90.0, lean / 8.0)
}

test "the results give the verdict, the pull, the counts and the curve" {
  tab = cleared([ann(), ben()])
  expect verdict(tab) == "The answers lean toward the feather before"
  expect summary(tab).contains("it drew the needle 2.9° toward itself.")
  expect counts(tab) == ["2", "144", "0 of 999"] and tab.is_focused(css("#group-verdict"))
  expect on_curve(tab, 25.0, 2.9) == honey and on_curve(tab, -25.0, -2.9) == honey
  expect tab.has_text(css("#group-results"), "at most 19 shuffles")
}

test "other names and another order of adding give the same figures" {
  robot = Robot { pull: 1.0, wobble: 8.0 }
  one = cleared([file("A", robot, 1, 1), file("B", robot, 2, 2), file("C", robot, 1, 3)])
  other =
    cleared([file("A", robot, 1, 3), file("Z", robot, 1, 1), file("0", robot, 2, 2)], browser: "b")
  expect summary(one).contains("may be luck") and summary(one) == summary(other)
  expect counts(one) == counts(other)
}

test "two opposite habits give a flat curve, which every shuffle matches" {
  tab = cleared([
    file("Cal", Robot { habit: Habit { clockwise: 8.0 } }, 1, 1),
    file("Dee", Robot { habit: Habit { clockwise: -8.0 } }, 1, 2),
  ])
  expect verdict(tab) == "No pull stands out from chance" and counts(tab)[2] == "999 of 999"
  expect summary(tab).starts_with("The curve that fits best is flat.")
  for gap in [-75.0, -20.0, 10.0, 45.0] {
    expect on_curve(tab, gap, 0.0) == cream and on_curve(tab, gap, 7.7).a == 0
  }
}

test "nothing of the results shows before the press" {
  tab = open_group()
  drop(tab, [ann(), ben()])
  expect not tab.screen().contains("°") and tab.count(css("canvas")) == 0
  tab.click(clear)
  expect tab.screen().contains("°") and tab.count(css("canvas")) > 0
}

type Event =
  | addition
  | replacement
  | removal
  | emptying
  | other_tab
  | missed_save
  | reload
  | leaving

test "any change hides the results, and they stay hidden if it's undone" {
  set_time_limit(120s)
  tab = cleared([ann(), ben(), file("Cal", Robot {}, 1, 3)])
  before = tab.stored(:unsent, "group")
  expect verdict(tab) != ""
  match each(Event.all) {
    :addition => drop(tab, [file("Dee", Robot {}, 1, 4)])
    :replacement => drop(tab, [file("Ann", Robot { pull: 6.0 }, 2, 1)])
    :removal => tab.click("Remove Cal")
    :emptying => {
      tab.click("Empty the group")
      tab.click("Empty it")
    }
    :other_tab => open_group().click("Remove Cal")
    :missed_save => {
      tab.store(:unsent, "group", "\{}", is_heard: false)
      drop(tab, [("photo.jpg", "?"), ann()])
    }
    :reload => {
      tab.reload()
      tab.click("Measure a group")
    }
    :leaving => {
      tab.click("Back")
      tab.click("Measure a group")
    }
  }

  expect verdict(tab) == ""
  tab.store(:unsent, "group", before)
  expect verdict(tab) == "" and tab.is_visible("3 of 100 players") and tab.is_enabled(clear)
}

test "a file that changes nothing leaves them on show" {
  tab = cleared([ann(), ben()])
  drop(tab, [ann(), ("photo.jpg", "?")])
  expect counts(tab) == ["2", "144", "0 of 999"]
}

test "a file that's already in hides them, if it turns up a change that this tab slept through" {
  other = open_group(browser: "other")
  drop(other, [ann(), file("Cal", Robot {}, 1, 3)])
  tab = cleared([ann(), ben()])
  tab.store(:unsent, "group", other.stored(:unsent, "group"), is_heard: false)
  expect verdict(tab) != ""
  drop(tab, [ann()])
  expect tab.is_visible("Remove Cal") and verdict(tab) == ""
}

fn crowd() -> List<(Text, Text)> {
  List.filled_by(100, at => {
    file("Player {at + 1}", Robot { pull: 3.0, wobble: 8.0 }, if at == 0 { 2 } else { 3 }, at)
  })
}

test "a full group refuses a new player, takes a later file, and counts every answer" {
  set_time_limit(180s)
  tab = open_group()
  drop(tab, crowd())
  drop(tab, [file("New", Robot {}, 1, 100), file("Later", Robot { pull: 3.0, wobble: 8.0 }, 3, 0)])
  expect tab.texts(css(".reports p")) == [
    "New.json was refused. The group already has 100 players.",
    "Later.json has more rounds, so Later takes the place of Player 1.",
  ]
  tab.click(clear)
  expect counts(tab) == ["100", "10,800", "0 of 999"]
  tab.click("Remove Player 2")
  expect verdict(tab) == ""
  tab.click(clear)
  expect counts(tab) == ["99", "10,692", "0 of 999"]
}

fn players(tab: BrowserTab) -> List<Text> { tab.texts(css("option")) }

// The color at a pull, in a picture with named rows that are 56 pixels high.
fn in_row_of(tab: BrowserTab, row: Int, pull: F64, limit: F64) -> TestColor {
  width = tab.bounding_box(css("#pulls")).width
  x = 140.0 + (1.0 + pull / limit) / 2.0 * (width - 194.0)
  tab.color_at(css("#pulls"), x, 58.0 + 56.0 * F64(row) + 5.0)
}

fn is_amber(color: TestColor) -> Bool { color.a == 255 and color.r > 200 and color.b < 100 }

test "each player's own pull is listed and drawn beside the group's" {
  tab = cleared([ben(), ann()])
  expect players(tab) == ["Ann: 6.3° toward", "Ben: 1.9° toward"]
  expect is_amber(in_row_of(tab, 0, 6.3, 8.0)) and not is_amber(in_row_of(tab, 0, 1.9, 8.0))
  expect is_amber(in_row_of(tab, 1, 1.9, 8.0)) and not is_amber(in_row_of(tab, 1, 6.3, 8.0))
  expect in_row_of(tab, 0, 2.92, 8.0) == honey and in_row_of(tab, 1, 2.92, 8.0) == honey
}

test "a pull and a push show on their own sides, and claim nothing together" {
  tab = cleared([file("Fay", Robot { pull: -5.0 }, 3, 1), file("Eve", Robot { pull: 5.0 }, 3, 2)])
  expect verdict(tab) == "No pull stands out from chance"
  expect players(tab) == ["Eve: 5.1° toward", "Fay: 5.1° away"]
  expect is_amber(in_row_of(tab, 0, 5.0, 6.0)) and is_amber(in_row_of(tab, 1, -5.0, 6.0))
}

test "picking a player, in the picture or by name, shows their feathers and ghosts" {
  tab = cleared([file("Ben", Robot { pull: -2.0 }, 3, 2), file("Cal", Robot { pull: 6.0 }, 1, 1)])
  expect story(tab).ends_with("6° toward that one.") and not tab.is_visible("Round 3")
  tab.point_at(css("#pulls"), 200.0, 114.0)
  tab.pointer_down()
  tab.pointer_up()
  expect story(tab).ends_with("2° away from that one.") and tab.is_visible("Round 3")
  expect tab.count(css(".brooch input")) == 37
  tab.type("Player", "Cal: 6.3° toward")
  expect story(tab).ends_with("6° toward that one.") and not tab.is_visible("Round 3")
}

test "a hundred players each have a drop in a picture that fits a phone" {
  set_time_limit(180s)

  // Their pulls are all within half a degree of 6, or of -6.
  tab = cleared(List.filled_by(100, at => {
    file("{at}".pad_end(30, 'W'), Robot { pull: if at < 60 { 6.0 } else { -6.0 } }, 1, at)
  }))

  tab.resize(360, 640)
  box = tab.bounding_box(css("#pulls"))
  expect box.height <= 640.0 and not tab.overflows_horizontally(css("html"))
  expect players(tab).size == 100
  for row in 0..100 {
    pull = if row < 60 { 6.3 } else { -6.3 }
    x = 20.0 + (1.0 + pull / 8.0) / 2.0 * (box.width - 40.0)
    expect tab.color_at(css("#pulls"), x, 32.8 + 5.6 * F64(row)).r > 160
  }
}

test "even a crowd of specks stays clear of the curve's labels" {
  set_time_limit(180s)
  tab = cleared(List.filled_by(30, at => file("{at}", Robot { wobble: 20.0 }, 3, at)))
  tab.resize(360, 640)
  right = tab.bounding_box(css("#curve")).width - 16.0

  // Specks reach the frame's edges, at 28 and 280. A blank row parts them from the labels' letters.
  for (edge, outward) in [(28.0, -1.0), (280.0, 1.0)] {
    for corner in [38.0, right - 42.0] {
      ink = [0.0, 5.0, 14.0].map(beyond => {
        List
          .filled_by(
            42,
            x => tab.color_at(css("#curve"), corner + F64(x), edge + outward * beyond).a,
          )
          .any(alpha => alpha > 60)
      })

      expect ink == [true, false, true]
    }
  }
}

test "pressing things at random in a group breaks nothing" {
  set_time_limit(180s)
  expect cleared([ann(), ben(), file("Cal", Robot {}, 2, 3)]).run_random_steps(40) succeeds
}
