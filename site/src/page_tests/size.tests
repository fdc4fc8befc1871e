// Choosing how big a ball sets off, and what happens when there's too little snow for it.
import test_tabs { BrowserTab, TestColor, css, wait }
import ../picture/camera { scale_at, to_picture }
import ../rules/aim { Aim }
import ../rules/hills { hills }
import ../rules/samples { played, three_star_throws }
import ../rules/vector { Vector }
import ./helpers {
  aim_of, balls_of, choose, color_at, desktop, expect_three_star_trio, ground_color, open_game,
  plan_of, point_at, pull, readings, record_of, remembered_count, resize, roll, set_aim, snow_of,
  wait_for_throw, widths_of, zoom,
}

with test_tabs

test "W and S change the size and stop at the ends, and it outlasts a drag and a throw" {
  set_time_limit(120s)
  tab = open_game()
  tab.press("s")
  expect readings(tab)[3] == "10 cm"
  for presses in 1..=26 {
    tab.press("w")
    expect readings(tab)[3] == "{min(10 + 2 * presses, 60)} cm"
  }

  pull(tab)
  expect readings(tab) == ["25", "33° right", "40%", "60 cm"]
  tab.press("escape")
  tab.pointer_up()
  expect readings(tab) == ["50", "straight", "50%", "60 cm"]

  for (slider, level) in [("Stand", "10"), ("Aim", "13"), ("Push", "93")] {
    tab.type(slider, level)
  }

  tab.click("Roll")
  tab.press("s")
  wait_for_throw()
  expect tab.has_text(css(".news"), "Ball 1 stopped in the ring, 145 cm wide, with 1 scarf")
  expect readings(tab) == ["10", "13° right", "93%", "60 cm"]
}

test "a size that's chosen during a drag stays, whether that's thrown or called off" {
  tab = open_game()
  tab.type("Size", "31")
  pull(tab)
  tab.press("w")
  point_at(tab, 442.0, 341.0)
  expect readings(tab)[3] == "33 cm"
  is_called_off = each(false, true)
  if is_called_off { tab.press("escape") }
  tab.pointer_up()
  expect readings(tab)[3] == "33 cm"
  expect widths_of(tab) == if is_called_off { List<Int>() } else { [33] }
}

fn is_aiming_blue(color: TestColor) -> Bool { color.b > color.r + 110 }

test "the ball at the thrower's feet is drawn at its size, inside a blue rim" {
  set_time_limit(120s)
  tab = open_game()
  resize(tab, desktop(1500, 1000), pixel_ratio: 2.0)
  foot = to_picture(hills[0], Aim {}.start())
  for size in [10, 14, 40, 60] {
    tab.type("Size", "{size}")
    wait(500ms)
    radius = F64(size) / 20.0 * scale_at(4.0)
    y = foot.y - 0.7 * radius
    expect color_at(tab, foot.x - 0.5 * radius, y).r > 220
    for side in [-1.0, 1.0] {
      expect is_aiming_blue(color_at(tab, foot.x + side * (radius + 0.6), y))
    }
  }
}

test "the dots follow the size" {
  set_time_limit(120s)
  tab = open_game()
  (small, big) = (Aim(70, 0, 0), Aim(70, 0, 0, 60))
  (small_dot, big_dot) = (dot_of(small), dot_of(big))
  for (aim, shown, gone) in [(small, small_dot, big_dot), (big, big_dot, small_dot)] {
    set_aim(tab, aim)
    wait(500ms)
    expect is_aiming_blue(ground_color(tab, hills[0], shown))
    expect not is_aiming_blue(ground_color(tab, hills[0], gone))
  }
}

// Where a first throw's ball really is at the tick of its thirteenth dot.
fn dot_of(aim: Aim) -> Vector {
  var game = played(hills[0], [])
  game.throw(aim)
  for _ in 0..195 { game.tick() }
  game.balls[0].position
}

test "a big ball leaves a scraped patch, which goes when it's taken back" {
  set_time_limit(120s)
  tab = open_game()
  beside = [Vector(22.0, 4.0), Vector(34.0, 4.0)]
  for (size, is_bare) in [(10, false), (60, true)] {
    roll(tab, [Aim(10, 13, 93, size)])
    for spot in beside {
      expect (ground_color(tab, hills[0], spot).b < 150) == is_bare
    }

    tab.click("Take back")
    wait(500ms)
    for spot in beside { expect ground_color(tab, hills[0], spot).b > 200 }
  }
}

test "a head is rolled again at a bigger size, which its take-back and its trace keep" {
  set_time_limit(180s)
  tab = open_game()
  roll(tab, three_star_throws)
  expect_three_star_trio(tab)
  tab.click("Take back")
  tab.type("Size", "40")
  tab.click("Roll")
  expect balls_of(tab)[2] == "40 …"
  wait_for_throw()
  expect tab.has_text(css(".news"), "Ball 3 stopped in the ring, 76 cm wide, with 1 hat")
  expect plan_of(tab) == "Shape 89%, 322 cm tall"

  set_aim(tab, Aim {})
  tab.click("Take back")
  expect aim_of(tab) == Aim(91, -33, 11, 40)
  expect tab.name_of(css("canvas")).ends_with("ended at 76 cm, in the ring")
}

test "a bigger head on the same path earns a star, and Try again goes back to a fistful" {
  set_time_limit(180s)
  tab = open_game()
  choose(tab, "Fir Wood")
  roll(tab, [Aim(78, -24, 72), Aim(39, -3, 21), Aim(35, 2, 24)])
  expect balls_of(tab) == ["131 base", "106 body", "48 head"]
  expect plan_of(tab) == "Shape 80%, 285 cm tall"

  tab.click("Take back")
  tab.type("Size", "50")
  tab.click("Roll")
  wait_for_throw()
  expect balls_of(tab) == ["131 base", "106 body", "65 head"]
  expect plan_of(tab) == "Shape 93%, 302 cm tall"
  tab.click("Build it now")
  expect record_of(tab) == "Fir Wood 93% ★★☆"
  tab.click("Try again")
  expect aim_of(tab) == Aim(50, 0, 50, 10)
}

test "each throw's size is remembered, through take-backs and a reload, until starting over" {
  set_time_limit(240s)
  aims = [Aim(10, 13, 93, 50), Aim(61, -21, 12, 30), Aim(91, -33, 11, 20)]
  tab = open_game()
  roll(tab, aims)
  expect balls_of(tab) == ["143 base", "111 body", "71 head"]
  expect plan_of(tab) == "Shape 97%, 325 cm tall"
  for _ in aims { tab.click("Take back") }
  expect snow_of(tab) == [146_811, 0, 0]

  tab.reload()
  for aim in aims {
    expect aim_of(tab) == aim
    tab.click("Roll")
    wait_for_throw()
  }

  expect balls_of(tab) == ["143 base", "111 body", "71 head"]
  tab.click("Start over")
  expect aim_of(tab) == Aim(50, 0, 50, 10)
}

test "a throw's size is kept with the attempt" {
  set_time_limit(240s)
  (size, base, plan) =
    each((60, "143 base", "Shape 97%, 326 cm tall"), (10, "134 base", "Shape 88%, 317 cm tall"))
  tab = open_game()
  choose(tab, "Molehills")
  roll(tab, [Aim(32, 14, 33), Aim(87, -12, 89, size), Aim(24, 25, 74)])
  for _ in 0..2 {
    expect balls_of(tab) == ["108 body", base, "75 head"] and plan_of(tab) == plan
    tab.reload()
  }
}

fn has_notice(tab: BrowserTab) -> Bool { tab.has_text(css(".news"), "Too little snow") }

test "with too little snow for its size, the page says so, and nothing rolls until that's mended" {
  set_time_limit(180s)
  tab = open_game()
  notice = "Too little snow here for 60 cm."
  roll(tab, [Aim(10, 13, 93, 60)])
  snow = snow_of(tab)
  expect tab.has_text(css(".news"), notice) and tab.has_text(css(".news"), "Ball 1 stopped")
  expect tab.is_disabled("Roll")
  tab.press("r")
  tab.finger_down(css("canvas"), 265.0 * zoom(tab), 220.0)
  tab.finger_move(css("canvas"), 265.0 * zoom(tab), 400.0)
  tab.finger_up()
  expect aim_of(tab).angle == 0 and tab.has_text(css(".news"), notice)
  expect tab.is_visible("7 throws before the wind") and snow_of(tab) == snow

  (slider, level, ball) = each(("Size", "30", "30 …"), ("Stand", "50", "60 …"))
  tab.type(slider, level)
  expect not has_notice(tab)
  tab.click("Roll")
  expect balls_of(tab)[1] == ball
}

test "a remembered aim that a mended throw has left no snow for is refused, and kept as it was" {
  set_time_limit(180s)
  tab = open_game()
  roll(tab, [Aim(10, 13, 93), Aim(12, 0, 50, 60)])
  for key in ["u", "u"] { tab.press(key) }
  roll(tab, [Aim(10, 13, 93, 60)])
  for _ in 0..2 {
    tab.press("r")
    expect tab.is_disabled("Roll") and balls_of(tab) == ["145 in"]
    expect aim_of(tab) == Aim(12, 0, 50, 60) and remembered_count(tab) == 1
    tab.reload()
  }
}

test "with too little snow, the ball is faint and has no dots" {
  set_time_limit(120s)
  tab = open_game()
  (short, fistful) = (Aim(10, 13, 93, 60), Aim(10, 13, 93))
  roll(tab, [short])
  path = played(hills[0], [short]).foresee(fistful, 90.0)
  expect ground_color(tab, hills[0], short.start()).r < 200
  for tick in 15..60 {
    expect not is_aiming_blue(ground_color(tab, hills[0], path[tick]))
  }

  set_aim(tab, fistful)
  wait(500ms)
  expect is_aiming_blue(ground_color(tab, hills[0], path[30]))
}

test "the notice goes at just the size that there's snow for" {
  set_time_limit(120s)
  tab = open_game(thrown: [Aim(10, 13, 93, 60)])
  tab.type("Size", "42")
  expect tab.has_text(css(".news"), "Too little snow here for 42 cm") and tab.is_disabled("Roll")
  tab.type("Size", "41")
  expect not has_notice(tab)
  tab.click("Roll")
  expect widths_of(tab)[1] == 41
  wait_for_throw()
  expect tab.has_text(css(".news"), "stopped off to the side, 65 cm wide, with nothing but snow")
}

test "on thin snow, a fistful is refused though a bigger ball isn't" {
  set_time_limit(120s)
  aims = [Aim(69, 3, 26, 57), Aim(69, -13, 24, 12), Aim(75, -31, 11, 49), Aim(74, -14, 23)]
  tab = open_game(thrown: aims)
  expect widths_of(tab) == [116, 93, 57, 16]
  tab.type("Stand", "72")
  expect tab.has_text(css(".news"), "Too little snow here for 10 cm")
  tab.type("Size", "11")
  expect not has_notice(tab)
  tab.click("Roll")
  expect widths_of(tab)[4] == 11
}

test "the notice goes at the result, where the keys don't aim, and comes back with the hill" {
  set_time_limit(120s)
  tab = open_game(thrown: three_star_throws[..2])
  roll(tab, [Aim(91, -33, 11, 60)])
  expect tab.has_text(css(".news"), "Too little snow here for 60 cm")
  expect plan_of(tab) == "Shape 84%, 330 cm tall"
  tab.click("Build it now")
  expect not has_notice(tab)
  for key in ["a", "s", "left", "up", "r", "u"] { tab.press(key) }
  expect widths_of(tab) == [137, 109, 84] and aim_of(tab) == Aim(91, -33, 11, 60)
  expect has_notice(tab)
}
