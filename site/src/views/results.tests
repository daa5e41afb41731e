// The expected pulls come from a least-squares fit of the fixtures that was made outside Stet.
import test_tabs { BrowserTab, css }
import ../helpers/driving { answer, open_page, open_results }
import ../helpers/fixtures { drawn_misses, pushed_misses, upright_misses }
import ../helpers/reading { heading, saved_round, summary }

with test_tabs

test "a player who is drawn toward each last feather is told so at the end of the round" {
  set_time_limit(180s)
  tab = open_page()
  tab.click("Begin")
  tilts = saved_round(tab).sequence.tilts
  var previous = tilts[0]
  for i, feather in tilts {
    expect heading(tab) == "Feather {i + 1} of 37"
    gap = (previous - feather + 180).floor_mod(360) - 180
    answer(tab, feather + if gap.abs() <= 45 { gap.clamp(-5, 5) } else { 0 })
    previous = feather
  }

  expect heading(tab) == "The answers lean toward the feather before"
  expect tab.count(css(".brooch input")) == 37
}

test "a pull and a push are each reported with their size" {
  expect summary(open_results([drawn_misses]))
    == "When the last feather lay about 25° from the new one, it drew the needle 6.7° toward itself. "
      + "Of 999 shuffled orders of the same answers, none leaned as hard."

  tab = open_results([pushed_misses])
  expect heading(tab) == "The answers lean away from the feather before"
  expect summary(tab).contains("it pushed the needle 5.5° away.")
}

test "a liking for upright isn't taken for a pull" {
  tab = open_results([upright_misses])
  expect heading(tab) == "No pull stands out from chance"

  // With the habit left in, this would be 2.0°.
  expect summary(tab).contains("leans 0.4° toward the last feather, but that may be luck.")

  // Of 20,000 other shuffles, 65% leaned as hard.
  matches = summary(tab).cut_text("answers, ").1?.cut(' ').0.to_int() else 0
  expect 605 < matches < 690
}

test "more rounds can be added, up to three, and are measured together" {
  set_time_limit(120s)
  tab = open_results([drawn_misses, upright_misses])
  expect summary(tab).contains("needle 3.6° toward")
    and tab.has_text(css(".eyebrow"), "74 feathers")
  tab.click("Add 37 more feathers")
  expect heading(tab) == "Feather 1 of 37"

  full = open_results([drawn_misses, drawn_misses, drawn_misses])
  expect not full.is_visible("Add 37 more feathers")
  full.click("Start over")
  full.click("Melt it")
  expect full.is_visible("Begin")
}

test "a third round counts toward the verdict, the size and the table" {
  // The first two rounds alone would give 0.4°, and no verdict.
  tab = open_results([upright_misses, upright_misses, drawn_misses])
  expect heading(tab) == "The answers lean toward the feather before"
  expect summary(tab).contains("needle 2.5° toward")
  expect tab.has_text(css(".method"), "9 times clockwise and 9 times counterclockwise")
  tab.click(css("summary"))
  tab.click("Feather")
  tab.click("Feather")
  expect tab.texts(css("tbody tr"))[0].starts_with("Round 3, feather 37 ")
}

test "a pull that 3% of shuffles match isn't claimed, since the three looks share the 5%" {
  tab = open_results([pushed_misses, drawn_misses, drawn_misses])
  expect heading(tab) == "No pull stands out from chance"
  expect summary(tab).contains("leans 2.7° toward the last feather, but that may be luck.")
  expect tab.has_text(css(".method"), "at most 14 shuffles")
}

test "the table lists each measured answer, and can be sorted" {
  tab = open_results([drawn_misses])
  tab.click(css("summary"))
  expect tab.texts(css("tbody tr"))[..2]
    == ["Round 1, feather 2 -5 75 -3 -5.5", "Round 1, feather 3 25 -30 -10 -3.2"]
  tab.click("Miss")
  tab.click("Miss")
  expect tab.texts(css("tbody tr"))[0] == "Round 1, feather 30 -45 60 64 22.3"
}

test "the example says that it's made up, and leaves nothing behind" {
  tab = open_page()
  tab.click("See an example")
  expect tab.has_text(css(".eyebrow"), "made-up player") and tab.count(css(".brooch input")) == 37
  tab.click("Try it yourself")
  expect tab.is_visible("Begin") and tab.stored(:unsent, "study") is none
}

test "the results so far leave out a round that's paused, which can then go on" {
  tab = open_results([drawn_misses])
  tab.click("Add 37 more feathers")
  for _ in 0..2 { answer(tab, 10) }
  tab.click("Pause")
  tab.click("Results so far")
  expect summary(tab).contains("needle 6.7° toward")
  tab.click("Continue")
  answer(tab, 10)
  expect heading(tab) == "Feather 3 of 37"
}

test "the table numbers each round's feathers from the start" {
  tab = open_results([drawn_misses, upright_misses])
  tab.click(css("summary"))
  tab.click("Gap to the one before")
  tab.click("Gap to the one before")
  expect tab.texts(css("tbody tr")).has("Round 2, feather 2 -5 75 -2 -4.3")
}
