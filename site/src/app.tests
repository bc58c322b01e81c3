import test_tabs { css, open_tab, wait }

with test_tabs

test "the bubble is round, and the night shows around it" {
  tab = open_tab("/")
  wait(100ms)
  size = tab.bounding_box(css("#bubble")).width
  expect tab.color_at(css("#bubble"), size / 2.0, size / 4.0).a == 255
  expect tab.color_at(css("#bubble"), size / 10.0, size / 10.0).a == 0
}
