import test_tabs { css }
import ./page_tests/helpers {
  aim_of, balls_of, choose, expect_three_star_trio, open_game, plan_of, record_of, remembered_count,
  roll, set_aim, snow_of, wait_for_throw, zoom,
}
import ./rules/samples { three_star_throws }

with test_tabs

test "a head is rolled again at a bigger size, which its take-back and its trace keep" {
  set_time_limit(180s)
  tab = open_game()
  roll(tab, three_star_throws)
  expect_three_star_trio(tab)
  tab.click("Take back")
  tab.type("Size", "40")
  tab.click("Roll")
  expect balls_of(tab)[2] == "40 …"
  wait_for_throw()
  expect tab.has_text(css(".news"), "Ball 3 stopped in the ring, 76 cm wide, with 1 hat")
  expect plan_of(tab) == "Shape 89%, 322 cm tall"

  set_aim(tab, Aim {})
  tab.click("Take back")
  expect aim_of(tab) == Aim(91, -33, 11, 40)
  expect tab.name_of(css("canvas")).ends_with("ended at 76 cm, in the ring")
}

test "a bigger head on the same path earns a star, and Try again goes back to a fistful" {
  set_time_limit(180s)
  tab = open_game()
  choose(tab, "Fir Wood")
  roll(tab, [Aim(78, -24, 72), Aim(39, -3, 21), Aim(35, 2, 24)])
  expect balls_of(tab) == ["131 base", "106 body", "48 head"]
  expect plan_of(tab) == "Shape 80%, 285 cm tall"

  tab.click("Take back")
  tab.type("Size", "50")
  tab.click("Roll")
  wait_for_throw()
  expect balls_of(tab) == ["131 base", "106 body", "65 head"]
  expect plan_of(tab) == "Shape 93%, 302 cm tall"
  tab.click("Build it now")
  expect record_of(tab) == "Fir Wood 93% ★★☆"
  tab.click("Try again")
  expect aim_of(tab) == Aim(50, 0, 50, 10)
}

test "each throw's size is remembered, through take-backs and a reload, until starting over" {
  set_time_limit(240s)
  aims = [Aim(10, 13, 93, 50), Aim(61, -21, 12, 30), Aim(91, -33, 11, 20)]
  tab = open_game()
  roll(tab, aims)
  expect balls_of(tab) == ["143 base", "111 body", "71 head"]
  expect plan_of(tab) == "Shape 97%, 325 cm tall"
  for _ in aims { tab.click("Take back") }
  expect snow_of(tab) == [146_811, 0, 0]

  tab.reload()
  for aim in aims {
    expect aim_of(tab) == aim
    tab.click("Roll")
    wait_for_throw()
  }

  expect balls_of(tab) == ["143 base", "111 body", "71 head"]
  tab.click("Start over")
  expect aim_of(tab) == Aim(50, 0, 50, 10)
}

test "with too little snow for its size, the page says so, and nothing rolls until that's mended" {
  set_time_limit(180s)
  tab = open_game()
  notice = "Too little snow here for 60 cm."
  roll(tab, [Aim(10, 13, 93, 60)])
  snow = snow_of(tab)
  expect tab.has_text(css(".news"), notice) and tab.has_text(css(".news"), "Ball 1 stopped")
  expect tab.is_disabled("Roll")
  tab.press("r")
  tab.finger_down(css("canvas"), 265.0 * zoom(tab), 220.0)
  tab.finger_move(css("canvas"), 265.0 * zoom(tab), 400.0)
  tab.finger_up()
  expect aim_of(tab).angle == 0 and tab.has_text(css(".news"), notice)
  expect tab.is_visible("7 throws before the wind") and snow_of(tab) == snow

  (slider, level, ball) = each(("Size", "30", "30 …"), ("Stand", "50", "60 …"))
  tab.type(slider, level)
  expect not tab.has_text(css(".news"), "Too little snow")
  tab.click("Roll")
  expect balls_of(tab)[1] == ball
}

test "a remembered aim that a mended throw has left no snow for is refused, and kept as it was" {
  set_time_limit(180s)
  tab = open_game()
  roll(tab, [Aim(10, 13, 93), Aim(12, 0, 50, 60)])
  for key in ["u", "u"] { tab.press(key) }
  roll(tab, [Aim(10, 13, 93, 60)])
  for _ in 0..2 {
    tab.press("r")
    expect tab.is_disabled("Roll") and balls_of(tab) == ["145 in"]
    expect aim_of(tab) == Aim(12, 0, 50, 60) and remembered_count(tab) == 1
    tab.reload()
  }
}
