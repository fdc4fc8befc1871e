// Making a throw, and aiming one with a drag.
import test_tabs { TestColor, css, wait }
import ../picture/camera { to_picture }
import ../rules/aim { Aim }
import ../rules/game { Game }
import ../rules/hills { hills }
import ./helpers { color_at, has_thrown, open_game, point_at, pull, readings }

with test_tabs

test "a second ball has to wait for the first, which waits while the tab is hidden" {
  tab = open_game()
  expect tab.is_visible("8 throws before the wind")
  tab.double_click("Roll")
  tab.hide()
  wait(1m)
  tab.show()
  wait(1s)
  expect tab.is_visible("7 throws before the wind") and tab.is_disabled("Roll")
  wait(6s)
  expect tab.is_enabled("Roll")
}

test "a drag sets the place, the aim and the push, and letting go throws" {
  tab = open_game()
  pull(tab)
  expect readings(tab) == ["25", "33° right", "40%", "10 cm"] and not has_thrown(tab)
  tab.pointer_up()
  expect has_thrown(tab)
}

test "the dots show the path of the throw that's being aimed" {
  tab = open_game()
  dot = to_picture(hills[0], Game(hills[0]).foresee(Aim(25, 33, 40), 60.0)[120])
  ink = TestColor { r: 24, g: 119, b: 230, a: 255 }
  expect color_at(tab, dot.x, dot.y) != ink
  pull(tab)
  wait(500ms)
  expect color_at(tab, dot.x, dot.y) == ink
}

test "a drag that comes back, or goes uphill, only moves the thrower" {
  tab = open_game()
  pull(tab)
  point_at(tab, 355.0, each(225.0, 120.0))
  tab.pointer_up()
  expect readings(tab) == ["25", "straight", "50%", "10 cm"] and not has_thrown(tab)
}

test "Escape calls off a drag, and brings back the earlier aim" {
  tab = open_game()
  pull(tab)
  tab.press("escape")
  point_at(tab, 500.0, 500.0)
  tab.pointer_up()
  expect readings(tab) == ["50", "straight", "50%", "10 cm"] and not has_thrown(tab)
}

test "leaving the window calls off a drag" {
  tab = open_game()
  pull(tab)
  tab.hide()
  tab.show()
  tab.pointer_up()
  expect readings(tab) == ["50", "straight", "50%", "10 cm"] and not has_thrown(tab)
}

test "a drag does nothing while a ball is rolling, even if it outlasts the ball" {
  tab = open_game()
  tab.click("Roll")
  pull(tab)
  wait(8s)
  tab.pointer_up()
  expect readings(tab) == ["50", "straight", "50%", "10 cm"]
    and tab.is_visible("7 throws before the wind")
}

test "a second finger is ignored, and an interrupted touch doesn't throw" {
  tab = open_game()
  tab.finger_down(css("canvas"), 300.0, 200.0)
  tab.finger_move(css("canvas"), 300.0, 400.0)
  aimed = readings(tab)
  tab.finger_down(css("canvas"), 600.0, 200.0, finger: 2)
  tab.finger_move(css("canvas"), 500.0, 500.0, finger: 2)
  tab.finger_up(finger: 2)
  expect readings(tab) == aimed and aimed[0] != "50"
  tab.cancel_touch()
  expect readings(tab) == ["50", "straight", "50%", "10 cm"] and not has_thrown(tab)
}
