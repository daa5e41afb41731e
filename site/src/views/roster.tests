import json
import test_tabs { BrowserTab, css, in_row, wait }
import ../helpers/driving { answer, drop, open_group, open_page, open_saved }
import ../helpers/fixtures { file, file_of, paused_in_second_round, rounds_of }
import ../helpers/reading { color_on_knot, heading, is_blue, saved_study }
import ../rules/robot { Robot }
import ../rules/round { Round }
import ../rules/sequence

with test_tabs

fn listed(tab: BrowserTab) -> List<Text> { tab.texts(css("tbody tr:has(button)")) }
fn report(tab: BrowserTab) -> List<Text> { tab.texts(css(".reports p")) }

fn one_round(name: Str, seed: Int) -> (Text, Text) { file(name, Robot { wobble: 4.0 }, 1, seed) }

test "a file that's saved in one browser can be chosen in another" {
  ann = open_saved(paused_in_second_round(10))
  ann.click("Results so far")
  ann.click("Save my answers")
  ann.type("Your name", "  Ann ")
  ann.click("Download")
  tab = open_group(browser: "teacher")
  expect tab.is_visible("Nobody is in the group yet.") and not tab.is_visible("Add my rounds")
  tab.add_file("ann.json", "application/json", ann.downloads()[0].body)
  tab.type("Add files", "ann.json")
  expect listed(tab) == ["Ann 1"] and report(tab) == ["1 player went in."]
  expect tab.is_disabled("Clear the group’s amber") and tab.is_visible("Gather everyone first.")
  tab.type("Add files", "ann.json")
  expect report(tab) == ["ann.json is already in, as Ann."]
}

test "the first screen, the pause and the results each open the group, and Back returns there" {
  tab = open_saved(each(paused_in_second_round(5), "\{}"))
  if each(false, true) {
    tab.click(if tab.is_visible("Begin") { "See an example" } else { "Results so far" })
  }

  before = heading(tab)
  tab.click("Measure a group")
  expect heading(tab) == "Measure a group"
  tab.click("Back")
  expect heading(tab) == before
}

test "a later file replaces its player, a copy is already in, and other overlaps are refused" {
  rounds = rounds_of(Robot { wobble: 4.0 }, 2, 1)
  var altered = copy rounds
  altered[0].needles[5] = (altered[0].needles[5] + 1) % 360
  first = ("one.json", file_of("Ann", rounds[..1]))
  tab = open_group()
  drop(tab, [first])
  drop(tab, [first])
  expect listed(tab) == ["Ann 1"] and report(tab) == ["one.json is already in, as Ann."]
  drop(tab, [("two.json", file_of("Annie", rounds))])
  expect report(tab) == ["two.json has more rounds, so Annie takes the place of Ann."]
  drop(tab, [first, ("a.json", file_of("Ann", altered)), ("b.json", file_of("Ann", rounds[1..]))])
  why = "It shares a round with Annie, but isn’t an earlier or a later copy of their answers."
  expect report(tab) == [
    "one.json is already in, as Annie.",
    "a.json was refused. {why}",
    "b.json was refused. {why}",
  ]
  expect listed(tab) == ["Annie 2"]
  drop(tab, [one_round("Annie", 2)])
  expect listed(tab) == ["Annie 2", "Annie 1"]

  tab.click(css("tbody tr:nth-of-type(2) button"))
  expect listed(tab) == ["Annie 2"]
}

test "of five files, the two good ones go in, and the others are each named with a reason" {
  var short = rounds_of(Robot {}, 1, 3)
  short[0].needles.truncate(36)
  crooked = `{"name":"Eve","rounds":[{"feathers":`
    + json.encode(fixtures.tilts[..6] + [36] + fixtures.tilts[7..])
    + `,"needles":`
    + json.encode(fixtures.tilts)
    + `}]}`
  tab = open_group()
  tab.add_file("photo.jpg", "image/jpeg", [0xff, 0xd8, 0xff, 0xe0, 0, 0x10])
  for (name, text) in [
    one_round("Ben", 1),
    ("short.json", file_of("Dee", short)),
    ("crooked.json", crooked),
    one_round("Cal", 2),
  ] {
    tab.add_file(name, "application/json", text.bytes)
  }

  tab.drop_files(css(".drop-zone"), [
    "Ben.json", "photo.jpg", "short.json", "crooked.json", "Cal.json",
  ])
  expect listed(tab) == ["Ben 1", "Cal 1"]
  expect report(tab) == [
    "2 players went in.",
    "photo.jpg was refused. It can’t be read as a player’s answers.",
    "short.json was refused. Round 1 has 36 answers, and a whole round has 37.",
    "crooked.json was refused. Round 1 doesn’t take the planned steps between its feathers.",
  ]
}

test "each other flaw has its own reason, and a feather turned end for end makes a new round" {
  four = rounds_of(Robot {}, 3, 1) + rounds_of(Robot {}, 1, 2)
  var barely_begun = copy four[0]
  barely_begun.needles.truncate(1)
  tab = open_group()
  drop(tab, [
    ("none.json", file_of("Ann", [])),
    ("four.json", file_of("Ann", four)),
    ("twice.json", file_of("Ann", [four[0], four[0]])),
    ("blank.json", file_of("  ", four[..1])),
    ("short.json", file_of("Ann", [barely_begun])),
  ])
  expect listed(tab).is_empty()
  expect report(tab) == [
    "none.json was refused. It has no rounds.",
    "four.json was refused. It has more than 3 rounds.",
    "twice.json was refused. It has the same round twice.",
    "blank.json was refused. A name has to be 1 to 30 characters long.",
    "short.json was refused. Round 1 has 1 answer, and a whole round has 37.",
  ]

  good = four[0]
  var flipped = copy good.sequence.tilts
  flipped[4] = (flipped[4] + 180) % 360
  balanced = sequence.from_tilts(flipped) else panic("its steps are the same")
  twin = Round { ..good, sequence: balanced }
  drop(tab, [("good.json", file_of("Ann", [good])), ("twin.json", file_of("Ann", [twin]))])
  expect report(tab) == ["2 players went in."]
}

fn add_own_rounds(tab: BrowserTab, name: Str) {
  tab.click("Add my rounds")
  tab.type("Your name", name)
  tab.click("Add them")
}

test "one's own rounds are already in the second time, until there are more of them" {
  tab = open_saved(json.encode(Robot { wobble: 4.0 }.study(1, 1)))
  tab.click("Measure a group")
  add_own_rounds(tab, "Gil")
  expect report(tab) == ["1 player went in."] and listed(tab) == ["Gil 1"]
  add_own_rounds(tab, "Gill")
  expect report(tab) == ["Your study is already in, as Gil."] and listed(tab) == ["Gil 1"]
  tab.store(:unsent, "study", json.encode(Robot { wobble: 4.0 }.study(2, 1)))
  add_own_rounds(tab, "Gillian")
  expect report(tab) == ["Your study has more rounds, so Gillian takes the place of Gil."]
  expect listed(tab) == ["Gillian 2"]
}

fn with_own_round_and_ben() -> BrowserTab {
  tab = open_saved(paused_in_second_round(5))
  tab.click("Measure a group")
  add_own_rounds(tab, "Gil")
  drop(tab, [one_round("Ben", 1)])
  tab
}

test "the group outlasts a reload, more play and starting over" {
  tab = with_own_round_and_ben()
  tab.reload()
  tab.click("Measure a group")
  expect listed(tab) == ["Gil 1", "Ben 1"]
  tab.click("Back")
  tab.set_frame_rate(10)
  tab.click("Continue")
  wait(1400ms)
  expect heading(tab) == "Warm-up: feather 5, then 6"
  expect is_blue(color_on_knot(tab, fixtures.tilts[4], 120.0))
  tab.click("Pause")
  tab.click("Start over")
  tab.click("Melt it")
  tab.reload()
  tab.click("Measure a group")
  expect listed(tab) == ["Gil 1", "Ben 1"]
}

test "emptying the group asks first, and leaves the study alone" {
  study = saved_study(open_saved(paused_in_second_round(5)))
  tab = with_own_round_and_ben()
  tab.click("Empty the group")
  tab.click("Cancel")
  expect listed(tab) == ["Gil 1", "Ben 1"]
  tab.click("Empty the group")
  tab.click("Empty it")
  tab.reload()
  expect saved_study(tab) == study and tab.is_visible("5 of 37 feathers sealed")
  tab.click("Measure a group")
  expect tab.is_visible("0 of 100 players")
}

test "two tabs gather one group, and stay on it while a third plays" {
  (first, second) = (open_group(), open_group())
  drop(first, [one_round("Ann", 1)])
  drop(second, [one_round("Ben", 2), one_round("Ann", 1)])
  drop(first, [one_round("Cal", 3)])
  second.click("Remove Ann")
  third = open_page()
  third.click("Begin")
  answer(third, 20)
  expect listed(first) == ["Ben 1", "Cal 1"] and listed(second) == listed(first)
}

test "a tab that slept through another's changes neither undoes them nor removes the wrong player" {
  other = open_group(browser: "other")
  drop(other, [one_round("Ben", 2), one_round("Cal", 3), one_round("Ann", 1)])
  tab = open_group()
  drop(tab, [one_round("Ann", 1), one_round("Ben", 2)])
  tab.store(:unsent, "group", other.stored(:unsent, "group"), is_heard: false)
  if each(false, true) {
    tab.click("Remove Ann")
    expect listed(tab) == ["Ben 1", "Cal 1"]
  } else {
    drop(tab, [one_round("Cal", 3), one_round("Dee", 4)])
    expect listed(tab) == ["Ben 1", "Cal 1", "Ann 1", "Dee 1"]
  }
}

test "the group warns exactly while a reload would lose some of it" {
  tab = open_group()
  drop(tab, [one_round("Ann", 1)])
  tab.set_storage_full(true)
  drop(tab, [one_round("Ben", 2)])
  tab.click("Dismiss")
  is_full = each(false, true)
  tab.set_storage_full(is_full)
  drop(tab, [each(one_round("Cal", 3), one_round("Ben", 2))])
  (is_warned, before) = (tab.screen().contains("couldn’t be saved"), listed(tab))
  tab.reload()
  tab.click("Measure a group")
  expect is_warned == is_full and is_warned == (listed(tab) != before)
}

test "a saved group that can't be read is set aside, and not written over" {
  tab = open_group()
  tab.store(:unsent, "group", `{"players":[{"name":"Ann"}]}`)
  drop(tab, [one_round("Ben", 2)])
  expect listed(tab) == ["Ben 1"] and tab.stored(:unsent, "group.unread") is not none
}
