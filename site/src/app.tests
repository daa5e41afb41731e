import test_tabs { css, open_tab }

with test_tabs

test "the first screen shows a blue feather in amber" {
  tab = open_tab("/")
  feather = tab.color_at(css("#stage"), 650.0, 344.0)
  resin = tab.color_at(css("#stage"), 740.0, 400.0)
  expect feather.b > feather.r and resin.r > resin.b + 100
}
