// How an attempt ends, and where the player can go from there.
import test_tabs { TestColor, becomes_true, css, wait }
import ../picture/pose { Pose, arrange }
import ../rules/aim { Aim }
import ../rules/finds { describe }
import ../rules/hills { hills }
import ../rules/samples { played, puddle_throws, south_face_throws, three_star_throws }
import ../rules/snowman { build }
import ./helpers {
  balls_of, carrot_orange, choose, color_at, is_snow, open_game, plan_of, record_of, records_of,
  roll, wait_for_throw,
}

with test_tabs

const empty_eye = TestColor { r: 131, g: 147, b: 194, a: 255 }

fn is_bare(color: TestColor) -> Bool { is_snow(color) or color == empty_eye }

test "the snowman is drawn with everything that its balls collected" {
  set_time_limit(120s)
  tab = open_game()
  roll(tab, three_star_throws)
  tab.click("Build it now")
  wait(3s)
  expect tab.is_visible("The last snowman of the winter stands 316 cm tall.")
  expect tab.is_visible("One to remember all summer")

  game = played(hills[0], three_star_throws)
  picked_up = game.finds.filter(find => find.carrier is not none)
  expect tab.texts(css("#collected")) == ["Stuck in it: {describe(picked_up)}."]

  snowman = build(game) else panic("these throws make a snowman")
  expect arrange(snowman).size == picked_up.size
  for (trimming, point) in arrange(snowman) {
    color = color_at(tab, point.x, point.y)
    expect not is_bare(color) and (color == carrot_orange) == (trimming.spot == :nose)
  }

  head = Pose(snowman).head
  expect is_snow(color_at(tab, head.center.x, head.center.y - 0.4 * head.radius))
  for ball in [Pose(snowman).base, Pose(snowman).body] {
    for side in [-0.97, 0.97] {
      expect is_snow(color_at(tab, ball.center.x + side * ball.radius, ball.center.y))
    }
  }

  tab.click("Save picture")
  expect becomes_true(5s, () => tab.downloads().size == 1)
  expect tab.downloads()[0].name == "the-last-snowman.png"
    and tab.downloads()[0].body[1..4] == "PNG".bytes

  // Five throws were left, but the snowman is final.
  tab.press("r")
  expect balls_of(tab).size == 3
}

test "nothing is built without three balls, or while one is rolling" {
  set_time_limit(120s)
  tab = open_game()
  tab.press("b")
  expect tab.is_disabled("Build it now")
  roll(tab, three_star_throws)
  tab.click("Roll")
  tab.press("b")
  expect tab.is_disabled("Build it now")
  wait_for_throw()
  tab.press("b")
  expect tab.is_visible("Try again")
}

test "when the throws run out with no trio, there's only a puddle" {
  set_time_limit(120s)
  tab = open_game()
  roll(tab, puddle_throws)
  expect tab.is_visible("Only a puddle")
  expect tab.name_of(css("canvas")) == "A puddle, in a green meadow at sunset"
  tab.click("Try again")
  expect tab.is_visible("8 throws before the wind")
}

test "the builder builds without being asked once the throws run out" {
  set_time_limit(120s)
  tab = open_game()
  choose(tab, "South Face")
  roll(tab, south_face_throws + [Aim(0, 0, 0)])
  wait(3s)
  expect records_of(tab)[4].ends_with("★★★") and records_of(tab)[0] == "Home Slope ☆☆☆"
  expect tab.is_focused("Try again") and not tab.is_visible("Next hill")
}

test "after the last hill's snowman, Enter starts that hill again" {
  set_time_limit(120s)
  tab = open_game(hill: "South Face")
  roll(tab, south_face_throws)
  tab.press("b")
  expect plan_of(tab) == "Shape 98%, 274 cm tall"
  tab.press("enter")
  expect balls_of(tab).is_empty() and record_of(tab) == "South Face 98% ★★★"
}

test "after a puddle, Enter starts the same hill again" {
  set_time_limit(120s)
  tab = open_game(thrown: puddle_throws[..7])
  roll(tab, puddle_throws[7..])
  expect tab.is_visible("Only a puddle")
  tab.press("enter")
  expect balls_of(tab).is_empty() and record_of(tab) == "Home Slope ☆☆☆"
}
