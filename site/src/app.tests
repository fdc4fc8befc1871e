import test_tabs { TestColor, css, open_tab }

test "the hill is under snow, which is blue in the shade and warm in the sun" with test_tabs {
  tab = open_tab("/")
  shady = tab.color_at(css("canvas"), 450.0, 260.0)
  sunny = tab.color_at(css("canvas"), 700.0, 420.0)
  expect shady.b > shady.r > 180 and sunny.r > sunny.b > 150
}

test "the carrot lies in the middle of the hill, below the thrower" with test_tabs {
  tab = open_tab("/")
  expect tab.color_at(css("canvas"), 500.0, 441.0) == TestColor { r: 245, g: 124, b: 28, a: 255 }
  expect tab.color_at(css("canvas"), 504.0, 187.0) == TestColor { r: 224, g: 80, b: 60, a: 255 }
}
