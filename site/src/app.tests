import test_tabs { BrowserTab, TestColor, css, wait }
import ./page_tests/helpers {
  carrot_orange, color_at, desktop, green, ground_color, open_game, resize, roll, snow_of,
}
import ./picture/camera { scale_at, to_picture }
import ./rules/aim { Aim }
import ./rules/hills { hills }
import ./rules/samples { played, three_star_throws }
import ./rules/vector { Vector }

with test_tabs

fn is_grass(tab: BrowserTab, x: F64, y: F64) -> Bool {
  color = ground_color(tab, hills[0], Vector(x, y))
  color.g > color.r and color.g > color.b + 20 and color.b < 150
}

test "the hill is under snow, which is blue in the shade and warm in the sun" {
  tab = open_game()
  (shady, sunny) = (color_at(tab, 450.0, 260.0), color_at(tab, 740.0, 440.0))
  expect shady.b > shady.r > 180 and sunny.r > sunny.b > 150
}

test "the carrot lies in the middle of the hill, below the thrower" {
  tab = open_game()
  expect color_at(tab, 494.0, 441.0) == carrot_orange
  expect color_at(tab, 504.0, 187.0) == TestColor { r: 224, g: 80, b: 60, a: 255 }
}

test "a ball leaves a green track, and takes the carrot with it" {
  set_time_limit(120s)
  tab = open_game()
  expect not is_grass(tab, 80.0, 100.0)
  roll(tab, [Aim {}])

  // The thrower steps aside, so that the next throw's dots don't cover the track.
  tab.type("Stand", "0")
  wait(500ms)
  for y in [30.0, 62.0, 100.0] { expect is_grass(tab, 80.0, y) }
  expect not is_grass(tab, 70.0, 100.0)
}

test "the ring's red dashes are drawn at the builder's reach" {
  tab = open_game()
  along_ring =
    [0.0, 0.05, 0.1, 0.15, 0.2, 0.25].map(angle => Vector(angle.cos(), angle.sin()) * 17.0)
  expect along_ring.any(offset => {
    ground_color(tab, hills[0], Vector(80.0 - offset.x, 143.0 + offset.y)).g < 80
  })
}

test "a ball is drawn at its size, and its tag is green in the ring" {
  tab = open_game()
  roll(tab, [Aim {}])
  ball = played(hills[0], [Aim {}]).balls[0]
  foot = to_picture(hills[0], ball.position)
  top = foot.y - 1.7 * F64(ball.width) / 20.0 * scale_at(ball.position.y)

  // Behind the ball is its own green track, and a sprig of holly covers part of its top.
  expect [-12.0, 12.0].any(aside => color_at(tab, foot.x + aside, top + 6.0).b > 230)
  expect color_at(tab, foot.x + 18.0, top - 12.0) == green
}

test "the sunny patch turns green after two throws" {
  set_time_limit(120s)
  tab = open_game()
  roll(tab, [Aim {}, Aim {}])
  expect is_grass(tab, 122.0, 64.0) and not is_grass(tab, 40.0, 80.0)
}

test "the snow's three figures are the game's, and always add up to the same" {
  tab = open_game()
  snow = played(hills[0], [Aim {}]).snow
  expect snow_of(tab) == [snow.fallen, 0, 0] and tab.is_visible("146,811")
  expect tab.is_visible("{snow.fallen.with_commas()} units of snow")
  tab.click("Roll")
  for _ in 0..8 {
    wait(1s)
    expect snow_of(tab).sum() == snow.fallen
  }

  expect snow_of(tab) == [snow.ground.sum(), snow.balls[0], snow.melted]
}

test "the page fits a phone, with the picture and Roll both in sight" {
  tab = open_game()
  resize(tab, desktop(360, 680))
  expect not tab.overflows_horizontally(css("html"))
  button = tab.bounding_box("Roll")
  expect button.y + button.height < 680.0
}

fn expect_no_scrolling(tab: BrowserTab) {
  for part in ["main", ".hills"] {
    box = tab.bounding_box(css(part))
    expect box.y >= 0.0 and box.y + box.height <= 800.0
  }
}

test "the whole panel fits a desktop window that's 800 pixels high" {
  set_time_limit(180s)
  tab = open_game(desktop(1280, 800))
  expect_no_scrolling(tab)
  roll(tab, three_star_throws + [Aim(50, 0, 100, 60)])
  expect_no_scrolling(tab)
  for (key, words) in [("u", "Next aim remembered"), ("b", "Save picture")] {
    tab.press(key)
    expect tab.is_visible(words)
    expect_no_scrolling(tab)
  }
}

test "nothing breaks under random clicks and keys" {
  set_time_limit(120s)
  open_game().run_random_steps(40)
}
