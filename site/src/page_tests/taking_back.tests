// What Take back undoes. remembered_aims.tests and trace.tests have what it leaves behind.
import test_tabs { BrowserTab, TestColor, becomes_true, css, wait }
import ../picture/camera { to_picture }
import ../rules/aim { Aim }
import ../rules/hills { hills }
import ../rules/samples { puddle_throws, three_star_throws, tied_throws, wrecking_throw }
import ../rules/vector { Vector }
import ./helpers {
  aim_of, balls_of, choose, color_at, expect_three_star_trio, ground_color, has_thrown, has_trace,
  open_game, plan_of, point_at, pull, readings, record_of, remembered_count, roll, set_aim, snow_of,
  throw_time, wait_for_throw,
}

with test_tabs

test "a throw that wrecked the plan is taken back, and goes the same way again" {
  set_time_limit(180s)
  tab = open_game()
  roll(tab, three_star_throws + [wrecking_throw])
  expect balls_of(tab)[2] == "80 out" and plan_of(tab) == ""
  expect snow_of(tab) == [97_721, 19_942, 29_148]

  set_aim(tab, Aim {})
  tab.click("Take back")
  expect_three_star_trio(tab)
  expect aim_of(tab) == wrecking_throw

  tab.click("Roll")
  wait_for_throw()
  expect snow_of(tab) == [97_721, 19_942, 29_148]
}

test "a throw is taken back at once, while it rolls or in its gust" {
  set_time_limit(180s)
  tab = open_game()
  roll(tab, three_star_throws)
  set_aim(tab, Aim(50, 0, 100))
  tab.click("Roll")
  wait(2s)
  expect tab.is_visible("Rolling…")
  tab.press("u")
  expect_three_star_trio(tab)

  tab.click("Roll")
  expect becomes_true(throw_time, () => tab.has_text(css(".news"), "Ball 4 stopped"))
  tab.press("u")
  wait(2s)
  expect_three_star_trio(tab)
}

test "a throw that's taken back while it rolls leaves neither a track nor a trace" {
  set_time_limit(120s)
  tab = open_game()
  spot = Vector(82.0, 50.0)
  untouched = ground_color(tab, hills[0], spot)
  tab.click("Roll")
  wait(2s)
  expect untouched.b > 200 > ground_color(tab, hills[0], spot).b
  tab.press("u")
  wait(250ms)
  expect ground_color(tab, hills[0], spot).b > 200 and not has_trace(tab)
}

test "taking back calls off a drag" {
  tab = open_game()
  roll(tab, [Aim(10, 13, 93)])
  pull(tab)
  tab.press("u")
  point_at(tab, 500.0, 500.0)
  tab.pointer_up()
  expect readings(tab) == ["10", "13° right", "93%", "10 cm"] and not has_thrown(tab)
}

fn is_hat_on_hill(tab: BrowserTab) -> Bool {
  wait(500ms)
  hat = to_picture(hills[0], hills[0].hat)
  color_at(tab, hat.x, hat.y - 3.0) == TestColor { r: 45, g: 48, b: 68, a: 255 }
}

test "after Build it now, taking back undoes only the building, and the record stays" {
  set_time_limit(180s)
  tab = open_game()
  roll(tab, three_star_throws)
  set_aim(tab, Aim(1, 2, 3))
  tab.click("Build it now")
  tab.click("Take back")
  expect aim_of(tab) == Aim(1, 2, 3)
  for _ in 0..2 {
    expect balls_of(tab) == ["137 base", "109 body", "70 head"] and not is_hat_on_hill(tab)
    expect tab.is_visible("5 throws before the wind") and tab.is_enabled("Build it now")
    tab.reload()
  }

  tab.click("Take back")
  expect is_hat_on_hill(tab) and plan_of(tab) == ""
  expect snow_of(tab) == [110_942, 15_643, 20_226]
  expect record_of(tab) == "Home Slope 94% ★★★"
}

test "after the wind, the last throw is taken back, and the record only ever rises" {
  set_time_limit(240s)
  tab = open_game()
  choose(tab, "Molehills")
  roll(tab, tied_throws[..6] + [Aim(0, 0, 0)])
  expect tab.is_visible("Well, it stands") and record_of(tab) == "Molehills 64% ★☆☆"
  tab.click("Take back")
  expect tab.is_visible("1 throw before the wind") and snow_of(tab) == [83_050, 30_886, 30_231]

  set_aim(tab, Aim(64, 2, 26))
  tab.click("Roll")
  wait(3s)
  tab.click("Take back")
  wait_for_throw()
  expect tab.is_enabled("Roll") and record_of(tab) == "Molehills 64% ★☆☆"

  tab.click("Roll")
  expect becomes_true(15s, () => tab.is_visible("A fine last snowman"))
  expect record_of(tab) == "Molehills 70% ★★☆"

  tab.press("u")
  roll(tab, [Aim(0, 0, 0)])
  expect tab.is_visible("Well, it stands") and record_of(tab) == "Molehills 70% ★★☆"
}

test "in the last gust, taking back holds off the wind, and can undo just a building" {
  set_time_limit(240s)
  tab = open_game()
  choose(tab, "Molehills")
  roll(tab, tied_throws[..6])
  set_aim(tab, tied_throws[6])
  tab.click("Roll")
  expect becomes_true(15s, () => tab.has_text(css(".news"), "Ball 7 stopped"))
  tab.click("Take back")
  wait(3s)
  expect tab.is_enabled("Roll") and record_of(tab) == "Molehills 70% ★★☆"

  tab.click("Roll")
  expect becomes_true(15s, () => tab.has_text(css(".news"), "Ball 7 stopped"))
  tab.click("Build it now")
  tab.click("Take back")
  wait(3s)
  expect balls_of(tab).size == 7 and tab.is_enabled("Build it now") and tab.is_disabled("Roll")
  tab.click("Take back")
  expect tab.is_visible("1 throw before the wind")
}

test "a puddle's last throw can be taken back, and starting over forgets every aim" {
  set_time_limit(240s)
  tab = open_game()
  roll(tab, puddle_throws)
  expect tab.is_visible("Only a puddle")
  tab.click("Take back")
  expect balls_of(tab).size == 7 and snow_of(tab) == [106_350, 6_757, 33_704]

  tab.click("Start over")
  roll(tab, [Aim(10, 13, 93)])
  expect remembered_count(tab) == 0 and aim_of(tab) == Aim(10, 13, 93)
}
