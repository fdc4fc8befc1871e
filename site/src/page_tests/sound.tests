// Mute. test/sound.mjs listens to the sounds themselves.
import test_tabs
import ./helpers { open_game }

with test_tabs

test "muting is remembered" {
  tab = open_game()
  expect tab.attribute("Mute", "aria-pressed") == "false"
  tab.click("Mute")
  tab.reload()
  expect tab.attribute("Mute", "aria-pressed") == "true"
}

// The claim on the outlet is checked at each step.
test "Mute reaches every tab, even in the middle of a throw" {
  set_time_limit(120s)
  (first, second) = (open_game(), open_game())
  first.click("Roll")
  second.click("Roll")
  for pressed in ["true", "false"] {
    first.click("Mute")
    expect second.attribute("Mute", "aria-pressed") == pressed
  }
}
