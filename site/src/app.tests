import test_tabs { css, open_tab }

test "the hill is under snow, which is blue in the shade and warm in the sun" with test_tabs {
  tab = open_tab("/")
  shady = tab.color_at(css("canvas"), 450.0, 260.0)
  sunny = tab.color_at(css("canvas"), 700.0, 420.0)
  expect shady.b > shady.r > 180 and sunny.r > sunny.b > 150
}
