// Choosing a hill, and the player's record on each.
import test_tabs { becomes_true, css, wait }
import ../rules/aim { Aim }
import ../rules/samples { south_face_throws, three_star_throws }
import ./helpers {
  choose, color_at, open_game, plan_of, record_of, records_of, roll, set_aim, widths_of,
}

with test_tabs

test "choosing the same hill keeps the attempt, and choosing another paints that one" {
  tab = open_game()
  tab.click("Roll")
  choose(tab, "Home Slope")
  expect tab.is_disabled("Roll")
  choose(tab, "The Knoll")
  wait(500ms)
  expect tab.is_enabled("Roll") and tab.is_visible("6 throws before the wind")

  // This hill has its sun on the left.
  (left, right) = (color_at(tab, 300.0, 440.0), color_at(tab, 780.0, 440.0))
  expect left.r > left.b and right.b > right.r
}

test "choosing the hill that the snowman is on keeps it" {
  set_time_limit(120s)
  tab = open_game(thrown: three_star_throws)
  tab.click("Build it now")
  choose(tab, "Home Slope")
  expect tab.name_of(css("canvas")) == "The snowman, in a green meadow at sunset"
  tab.click("Save picture")
  expect becomes_true(5s, () => tab.downloads().size == 1)

  tab.press("u")
  expect widths_of(tab) == [137, 109, 70] and tab.is_visible("5 throws before the wind")
}

test "a snowman leads on to the next hill, and its stars outlast a reload" {
  set_time_limit(120s)
  tab = open_game()
  roll(tab, three_star_throws)
  tab.click("Build it now")
  tab.click("Next hill")
  expect record_of(tab) == "Molehills ☆☆☆"
  expect tab.is_visible("7 throws before the wind") and tab.is_disabled("Build it now")
  tab.reload()
  expect records_of(tab)[..2] == ["Home Slope 94% ★★★", "Molehills ☆☆☆"]
}

test "a worse snowman leaves every record alone, and trying again clears the plan" {
  set_time_limit(120s)
  tab = open_game()
  tab.store(
    :local,
    "records",
    `{"best":{"Home Slope":{"stars":3,"shape":95},"Molehills":{"stars":1,"shape":60}}}`,
  )
  roll(tab, three_star_throws)
  tab.click("Build it now")
  expect plan_of(tab) == "Shape 94%, 316 cm tall"
  expect records_of(tab)[..2] == ["Home Slope 95% ★★★", "Molehills 60% ★☆☆"]

  tab.click("Try again")
  expect plan_of(tab) == "" and tab.has_text(css("#wish"), "Stop three balls")
}

test "a snowman's stars are won as soon as the last ball stops" {
  set_time_limit(120s)
  tab = open_game()
  choose(tab, "South Face")
  roll(tab, south_face_throws)
  set_aim(tab, Aim(0, 0, 0))
  tab.click("Roll")
  expect becomes_true(15s, () => tab.has_text(css(".news"), "Ball 5 stopped"))
  choose(tab, "Molehills")
  expect records_of(tab)[4].ends_with("★★★")
}
