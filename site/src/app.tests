import test_tabs { css, open_tab }

test "the page opens on a desert under a blue sky" with test_tabs {
  tab = open_tab("/")
  sky = tab.color_at(css("#board"), 10.0, 10.0)
  expect sky.b > sky.r
}
