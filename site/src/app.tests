import test_tabs { css, open_tab, wait }

with test_tabs

test "the pillar of ice is drawn in the middle of the hall" {
  tab = open_tab("/")
  wait(100ms)
  box = tab.bounding_box(css("canvas"))
  expect tab.color_at(css("canvas"), box.width / 2.0, box.height / 2.0).r > 170
}
