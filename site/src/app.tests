import test_tabs { css, open_tab, wait }
import ./helpers/driving { open_page, open_saved }
import ./helpers/fixtures { drawn_misses, paused_in_second_round, study_text }

with test_tabs

test "the first screen shows a blue feather in amber" {
  tab = open_tab("/")
  feather = tab.color_at(css("#stage"), 650.0, 344.0)
  resin = tab.color_at(css("#stage"), 740.0, 400.0)
  expect feather.b > feather.r and resin.r > resin.b + 100
}

test "the first screen's buttons fit small windows" {
  (width, height) = each((375, 640), (375, 553), (760, 360), (1366, 620))
  tab = open_tab("/")
  tab.resize(width, height)
  for box in tab.bounding_boxes(css("button")) {
    expect box.y + box.height <= F64(height) and box.x + box.width <= F64(width)
  }
}

test "so do the pause's, in a second round" {
  (width, height) = each((375, 640), (375, 553), (760, 360), (1366, 620))
  tab = open_saved(paused_in_second_round(5))
  tab.resize(width, height)
  expect tab.count(css("button")) == 4
  for box in tab.bounding_boxes(css("button")) {
    expect box.y + box.height <= F64(height) and box.x + box.width <= F64(width)
  }
}

test "a trial's two buttons fit a small phone, apart from each other and from the amber" {
  (width, height) = each((320, 568), (568, 320))
  tab = open_page()
  tab.resize(width, height)
  tab.click("Begin")

  // The prompt above them grows when the needle comes.
  for time in [1s, 3s] {
    wait(time)
    (seal, missed) = (tab.bounding_box("Seal it"), tab.bounding_box("I missed it"))
    (dial, caption) = (tab.bounding_box("Needle"), tab.bounding_box(css(".caption")))
    for box in [seal, missed] {
      expect box.x >= 0.0 and box.x + box.width <= F64(width)
      expect 0.0 <= caption.y <= box.y and box.height >= 44.0
      expect box.y + box.height <= caption.y + caption.height <= F64(height)
      expect not box.overlaps(dial)
    }

    expect max(missed.x - seal.x - seal.width, missed.y - seal.y - seal.height) >= 24.0
    expect not caption.overlaps(tab.bounding_box("Pause"))
  }
}

test "the results of three rounds fit a phone" {
  tab = open_saved(study_text([drawn_misses, drawn_misses, drawn_misses]))
  tab.resize(360, 640)
  expect not tab.overflows_horizontally(css("html"))
  expect not tab.overflows_horizontally(css("[role=tablist]"))
}

test "the table's names and headings can be read in full at any width" {
  set_time_limit(120s)
  tab = open_saved(study_text([drawn_misses]))
  tab.resize(each(360, 700, 1280), 640)
  tab.click(css("summary"))
  tab.click("Feather")
  tab.click("Feather")
  expect tab.is_visible("Round 1, feather 37")
  expect not tab.overflows_horizontally(css("td, th span"))
  expect not tab.overflows_horizontally(css("html"))
}

test "pressing things at random breaks nothing" {
  set_time_limit(180s)
  tab = open_saved(each("\{}", study_text([drawn_misses])))
  expect tab.run_random_steps(40) succeeds
}
