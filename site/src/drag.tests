import test_tabs { TestColor, css, wait }
import ./page_tests/helpers {
  color_at, has_thrown, open_game, point_at, pull, readings, wait_for_throw, widths_of,
}
import ./rules/game { Game }
import ./rules/hills { hills }

with test_tabs

test "a drag sets the place, the aim and the push, and letting go throws" {
  tab = open_game()
  pull(tab)
  expect readings(tab) == ["25", "33° right", "40%", "10 cm"] and not has_thrown(tab)
  tab.pointer_up()
  expect has_thrown(tab)
}

test "the dots show the path of the throw that's being aimed" {
  tab = open_game()
  dot = camera.to_picture(hills[0], Game(hills[0]).foresee(Aim(25, 33, 40), 60.0)[120])
  ink = TestColor { r: 24, g: 119, b: 230, a: 255 }
  expect color_at(tab, dot.x, dot.y) != ink
  pull(tab)
  wait(500ms)
  expect color_at(tab, dot.x, dot.y) == ink
}

test "a drag that comes back, or goes uphill, only moves the thrower" {
  tab = open_game()
  pull(tab)
  point_at(tab, 355.0, each(225.0, 120.0))
  tab.pointer_up()
  expect readings(tab) == ["25", "straight", "50%", "10 cm"] and not has_thrown(tab)
}

test "Escape calls off a drag, and brings back the earlier aim" {
  tab = open_game()
  pull(tab)
  tab.press("escape")
  point_at(tab, 500.0, 500.0)
  tab.pointer_up()
  expect readings(tab) == ["50", "straight", "50%", "10 cm"] and not has_thrown(tab)
}

test "leaving the window calls off a drag" {
  tab = open_game()
  pull(tab)
  tab.hide()
  tab.show()
  tab.pointer_up()
  expect readings(tab) == ["50", "straight", "50%", "10 cm"] and not has_thrown(tab)
}

test "a drag does nothing while a ball is rolling, even if it outlasts the ball" {
  tab = open_game()
  tab.click("Roll")
  pull(tab)
  wait(8s)
  tab.pointer_up()
  expect readings(tab) == ["50", "straight", "50%", "10 cm"]
    and tab.is_visible("7 throws before the wind")
}

test "a second finger is ignored, and an interrupted touch doesn't throw" {
  tab = open_game()
  tab.finger_down(css("canvas"), 300.0, 200.0)
  tab.finger_move(css("canvas"), 300.0, 400.0)
  aimed = readings(tab)
  tab.finger_down(css("canvas"), 600.0, 200.0, finger: 2)
  tab.finger_move(css("canvas"), 500.0, 500.0, finger: 2)
  tab.finger_up(finger: 2)
  expect readings(tab) == aimed and aimed[0] != "50"
  tab.cancel_touch()
  expect readings(tab) == ["50", "straight", "50%", "10 cm"] and not has_thrown(tab)
}

test "the keys aim and throw, but a slider with the focus keeps the arrows" {
  tab = open_game()
  for key in ["a", "a", "d", "left", "left", "right", "up", "up", "down"] { tab.press(key) }
  expect readings(tab) == ["48", "2° left", "52%", "10 cm"]
  tab.press_in("Stand", "right")
  expect readings(tab) == ["49", "2° left", "52%", "10 cm"]
  tab.press("r")
  expect has_thrown(tab)
}

test "the arrows still aim after a throw that was made from a slider" {
  tab = open_game()
  tab.press_in(each("Stand", "Size"), "r")
  wait_for_throw()
  tab.press("left")
  expect readings(tab) == ["50", "2° left", "50%", "10 cm"]
}

// A throw disables some controls, and so takes the focus from them.
test "every key for aiming works after a throw, whichever control had the focus" {
  set_time_limit(120s)
  tab = open_game()
  for n, control in ["Stand", "Aim", "Push", "Roll", "Start over", "Mute", "How to play"] {
    tab.press_in(control, "r")
    wait_for_throw()
    expect tab.has_text(css("#throws-left"), "{7 - n} throw")
    for key in ["a", "left", "up", "w"] { tab.press(key) }
    expect readings(tab) == ["48", "2° left", "52%", "12 cm"]
    for key in ["d", "right", "down", "s"] { tab.press(key) }
    expect readings(tab) == ["50", "straight", "50%", "10 cm"]
  }
}

test "W and S change the size and stop at the ends, and it outlasts a drag and a throw" {
  set_time_limit(120s)
  tab = open_game()
  tab.press("s")
  expect readings(tab)[3] == "10 cm"
  for presses in 1..=26 {
    tab.press("w")
    expect readings(tab)[3] == "{min(10 + 2 * presses, 60)} cm"
  }

  pull(tab)
  expect readings(tab) == ["25", "33° right", "40%", "60 cm"]
  tab.press("escape")
  tab.pointer_up()
  expect readings(tab) == ["50", "straight", "50%", "60 cm"]

  for (slider, level) in [("Stand", "10"), ("Aim", "13"), ("Push", "93")] {
    tab.type(slider, level)
  }

  tab.click("Roll")
  tab.press("s")
  wait_for_throw()
  expect tab.has_text(css(".news"), "Ball 1 stopped in the ring, 145 cm wide, with 1 scarf")
  expect readings(tab) == ["10", "13° right", "93%", "60 cm"]
}

test "a size that's chosen during a drag stays, whether that's thrown or called off" {
  tab = open_game()
  tab.type("Size", "31")
  pull(tab)
  tab.press("w")
  point_at(tab, 442.0, 341.0)
  expect readings(tab)[3] == "33 cm"
  is_called_off = each(false, true)
  if is_called_off { tab.press("escape") }
  tab.pointer_up()
  expect readings(tab)[3] == "33 cm"
  expect widths_of(tab) == if is_called_off { List<Int>() } else { [33] }
}
