import test_tabs { css, open_tab, wait }

test "the mountain is green at its foot, under a blue sky" with test_tabs {
  tab = open_tab("/")
  wait(100ms)
  (grass, air) =
    (tab.color_at(css("canvas"), 470.0, 700.0), tab.color_at(css("canvas"), 900.0, 20.0))
  expect grass.g > grass.r and grass.g > grass.b
  expect air.b > air.g > air.r
}
