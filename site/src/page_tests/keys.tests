// Aiming and throwing from the keyboard.
import test_tabs { css }
import ./helpers { has_thrown, open_game, readings, wait_for_throw }

with test_tabs

test "the keys aim and throw, but a slider with the focus keeps the arrows" {
  tab = open_game()
  for key in ["a", "a", "d", "left", "left", "right", "up", "up", "down"] { tab.press(key) }
  expect readings(tab) == ["48", "2° left", "52%", "10 cm"]
  tab.press_in("Stand", "right")
  expect readings(tab) == ["49", "2° left", "52%", "10 cm"]
  tab.press("r")
  expect has_thrown(tab)
}

test "the arrows still aim after a throw that was made from a slider" {
  tab = open_game()
  tab.press_in(each("Stand", "Size"), "r")
  wait_for_throw()
  tab.press("left")
  expect readings(tab) == ["50", "2° left", "50%", "10 cm"]
}

// A throw disables some controls, and so takes the focus from them.
test "every key for aiming works after a throw, whichever control had the focus" {
  set_time_limit(120s)
  tab = open_game()
  for n, control in ["Stand", "Aim", "Push", "Roll", "Start over", "Mute", "How to play"] {
    tab.press_in(control, "r")
    wait_for_throw()
    expect tab.has_text(css("#throws-left"), "{7 - n} throw")
    for key in ["a", "left", "up", "w"] { tab.press(key) }
    expect readings(tab) == ["48", "2° left", "52%", "12 cm"]
    for key in ["d", "right", "down", "s"] { tab.press(key) }
    expect readings(tab) == ["50", "straight", "50%", "10 cm"]
  }
}
