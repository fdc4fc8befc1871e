import test_tabs
import ./page_tests/helpers { open_game }

test "muting is remembered" with test_tabs {
  tab = open_game()
  expect tab.attribute("Mute", "aria-pressed") == "false"
  tab.click("Mute")
  tab.reload()
  expect tab.attribute("Mute", "aria-pressed") == "true"
}

// The claim on the outlet is checked at each step. test/sound.mjs listens to the sound itself.
test "Mute reaches every tab, even in the middle of a throw" with test_tabs {
  set_time_limit(120s)
  (first, second) = (open_game(), open_game())
  first.click("Roll")
  second.click("Roll")
  for pressed in ["true", "false"] {
    first.click("Mute")
    expect second.attribute("Mute", "aria-pressed") == pressed
  }
}
