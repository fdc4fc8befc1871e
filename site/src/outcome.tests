import test_tabs { BrowserTab, TestColor, becomes_true, css, wait }
import ./page_tests/helpers {
  aim_of, balls_of, carrot_orange, choose, color_at, open_game, plan_of, record_of,
  remembered_count, roll, set_aim, snow_of, wait_for_throw,
}
import ./picture/camera { to_picture }
import ./picture/pose { Pose, arrange }
import ./rules/aim { Aim }
import ./rules/hills { hills }
import ./rules/samples { played, puddle_throws, three_star_throws, tied_throws }
import ./rules/snowman { build }

with test_tabs

const empty_eye = TestColor { r: 131, g: 147, b: 194, a: 255 }

fn is_snow(color: TestColor) -> Bool { (color.b > 215 and color.r > 150) or color == empty_eye }

test "the snowman is drawn with everything that its balls collected" {
  set_time_limit(120s)
  tab = open_game()
  roll(tab, three_star_throws)
  tab.click("Build it now")
  wait(3s)
  expect tab.is_visible("The last snowman of the winter stands 316 cm tall.")
  expect tab.is_visible("One to remember all summer")

  game = played(hills[0], three_star_throws)
  picked_up = game.finds.filter(find => find.carrier is not none)
  expect tab.texts(css("#collected")) == ["Stuck in it: {describe(picked_up)}."]

  snowman = build(game) else panic("these throws make a snowman")
  expect arrange(snowman).size == picked_up.size
  for (trimming, point) in arrange(snowman) {
    color = color_at(tab, point.x, point.y)
    expect not is_snow(color) and (color == carrot_orange) == (trimming.spot == :nose)
  }

  head = Pose(snowman).head
  expect is_snow(color_at(tab, head.center.x, head.center.y - 0.4 * head.radius))
  for ball in [Pose(snowman).base, Pose(snowman).body] {
    for side in [-0.97, 0.97] {
      expect is_snow(color_at(tab, ball.center.x + side * ball.radius, ball.center.y))
    }
  }

  tab.click("Save picture")
  expect becomes_true(5s, () => tab.downloads().size == 1)
  expect tab.downloads()[0].name == "the-last-snowman.png"
    and tab.downloads()[0].body[1..4] == "PNG".bytes

  // Five throws were left, but the snowman is final.
  tab.press("r")
  expect balls_of(tab).size == 3
}

test "nothing is built without three balls, or while one is rolling" {
  set_time_limit(120s)
  tab = open_game()
  tab.press("b")
  expect tab.is_disabled("Build it now")
  roll(tab, three_star_throws)
  tab.click("Roll")
  tab.press("b")
  expect tab.is_disabled("Build it now")
  wait_for_throw()
  tab.press("b")
  expect tab.is_visible("Try again")
}

test "when the throws run out with no trio, there's only a puddle" {
  set_time_limit(120s)
  tab = open_game()
  roll(tab, puddle_throws)
  expect tab.is_visible("Only a puddle")
  expect tab.name_of(css("canvas")) == "A puddle, in a green meadow at sunset"
  tab.click("Try again")
  expect tab.is_visible("8 throws before the wind")
}

test "starting over in the middle of a throw brings back all the snow" {
  tab = open_game()
  tab.click("Roll")
  wait(3s)
  expect not is_snow(color_at(tab, 500.0, 600.0))
  tab.click("Start over")
  wait(3s)
  expect is_snow(color_at(tab, 500.0, 600.0))
  expect snow_of(tab)[1..] == [0, 0] and tab.is_enabled("Roll")
}

fn is_hat_on_hill(tab: BrowserTab) -> Bool {
  wait(500ms)
  hat = to_picture(hills[0], hills[0].hat)
  color_at(tab, hat.x, hat.y - 3.0) == TestColor { r: 45, g: 48, b: 68, a: 255 }
}

test "after Build it now, taking back undoes only the building, and the record stays" {
  set_time_limit(180s)
  tab = open_game()
  roll(tab, three_star_throws)
  set_aim(tab, Aim(1, 2, 3))
  (roll_button, take_back_button) = (tab.bounding_box("Roll"), tab.bounding_box("Take back"))
  tab.click("Build it now")
  expect not tab.bounding_box("Take back").overlaps(roll_button)
  expect not tab.bounding_box("Try again").overlaps(take_back_button)
  tab.click("Take back")
  expect aim_of(tab) == Aim(1, 2, 3)
  for _ in 0..2 {
    expect balls_of(tab) == ["137 base", "109 body", "70 head"] and not is_hat_on_hill(tab)
    expect tab.is_visible("5 throws before the wind") and tab.is_enabled("Build it now")
    tab.reload()
  }

  tab.click("Take back")
  expect is_hat_on_hill(tab) and plan_of(tab) == ""
  expect snow_of(tab) == [110_942, 15_643, 20_226]
  expect record_of(tab) == "Home Slope 94% ★★★"
}

test "after the wind, the last throw is taken back, and the record only ever rises" {
  set_time_limit(240s)
  tab = open_game()
  choose(tab, "Molehills")
  roll(tab, tied_throws[..6] + [Aim(0, 0, 0)])
  expect tab.is_visible("Well, it stands") and record_of(tab) == "Molehills 64% ★☆☆"
  tab.click("Take back")
  expect tab.is_visible("1 throw before the wind") and snow_of(tab) == [83_050, 30_886, 30_231]

  set_aim(tab, Aim(64, 2, 26))
  tab.click("Roll")
  wait(3s)
  tab.click("Take back")
  wait_for_throw()
  expect tab.is_enabled("Roll") and record_of(tab) == "Molehills 64% ★☆☆"

  tab.click("Roll")
  expect becomes_true(15s, () => tab.is_visible("A fine last snowman"))
  expect record_of(tab) == "Molehills 70% ★★☆"

  tab.press("u")
  roll(tab, [Aim(0, 0, 0)])
  expect tab.is_visible("Well, it stands") and record_of(tab) == "Molehills 70% ★★☆"
}

test "in the last gust, taking back holds off the wind, and can undo just a building" {
  set_time_limit(240s)
  tab = open_game()
  choose(tab, "Molehills")
  roll(tab, tied_throws[..6])
  set_aim(tab, tied_throws[6])
  tab.click("Roll")
  expect becomes_true(15s, () => tab.has_text(css(".news"), "Ball 7 stopped"))
  tab.click("Take back")
  wait(3s)
  expect tab.is_enabled("Roll") and record_of(tab) == "Molehills 70% ★★☆"

  tab.click("Roll")
  expect becomes_true(15s, () => tab.has_text(css(".news"), "Ball 7 stopped"))
  tab.click("Build it now")
  tab.click("Take back")
  wait(3s)
  expect balls_of(tab).size == 7 and tab.is_enabled("Build it now") and tab.is_disabled("Roll")
  tab.click("Take back")
  expect tab.is_visible("1 throw before the wind")
}

test "a puddle's last throw can be taken back, and starting over forgets every aim" {
  set_time_limit(240s)
  tab = open_game()
  roll(tab, puddle_throws)
  expect tab.is_visible("Only a puddle")
  tab.click("Take back")
  expect balls_of(tab).size == 7 and snow_of(tab) == [106_350, 6_757, 33_704]

  tab.click("Start over")
  roll(tab, [Aim(10, 13, 93)])
  expect remembered_count(tab) == 0 and aim_of(tab) == Aim(10, 13, 93)
}
