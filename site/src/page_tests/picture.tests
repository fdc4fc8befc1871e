// How the hill is drawn. The tests of its mounds are in picture/mounds.tests.
import test_tabs { BrowserTab, TestColor, wait }
import ../rules/aim { Aim }
import ../rules/hills { hills }
import ../rules/vector { Vector }
import ./helpers { carrot_orange, color_at, ground_color, open_game, roll }

with test_tabs

test "the hill is under snow, which is blue in the shade and warm in the sun" {
  tab = open_game()
  (shady, sunny) = (color_at(tab, 450.0, 260.0), color_at(tab, 740.0, 440.0))
  expect shady.b > shady.r > 180 and sunny.r > sunny.b > 150
}

test "the carrot lies in the middle of the hill, below the thrower" {
  tab = open_game()
  expect color_at(tab, 494.0, 441.0) == carrot_orange
  expect color_at(tab, 504.0, 187.0) == TestColor { r: 224, g: 80, b: 60, a: 255 }
}

fn is_grass(tab: BrowserTab, x: F64, y: F64) -> Bool {
  color = ground_color(tab, hills[0], Vector(x, y))
  color.g > color.r and color.g > color.b + 20 and color.b < 150
}

test "a ball leaves a green track, and takes the carrot with it" {
  set_time_limit(120s)
  tab = open_game()
  expect not is_grass(tab, 80.0, 100.0)
  roll(tab, [Aim {}])

  // The thrower steps aside, so that the next throw's dots don't cover the track.
  tab.type("Stand", "0")
  wait(500ms)
  for y in [30.0, 62.0, 100.0] { expect is_grass(tab, 80.0, y) }
  expect not is_grass(tab, 70.0, 100.0)
}

test "the sunny patch turns green after two throws" {
  set_time_limit(120s)
  tab = open_game()
  roll(tab, [Aim {}, Aim {}])
  expect is_grass(tab, 122.0, 64.0) and not is_grass(tab, 40.0, 80.0)
}
