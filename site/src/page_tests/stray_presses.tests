// Presses at a spot on the screen, which go to whatever is there.
import test_tabs { BoundingBox, BrowserTab, becomes_true, css, role, wait }
import ../rules/aim { Aim }
import ../rules/samples {
  puddle_throws, south_face_throws, three_star_throws, tied_throws, wasted_throw,
}
import ../rules/vector { Vector }
import ./helpers {
  Device, aim_of, choose, laptop, middle_of, open_game, phone, plan_of, press_at, record_of,
  remembered_count, roll, scrolled, set_aim, snow_of, wait_for_throw, widths_of,
}

with test_tabs

fn press_twice(tab: BrowserTab, device: Device, button: Str) {
  spot = middle_of(tab, button)
  for _ in 0..2 { press_at(tab, device, spot) }
}

test "four clicks on Take back's spot undo the building and three throws, at any pace" {
  set_time_limit(120s)
  pause = each(100ms, 5s)
  tab = open_game(thrown: three_star_throws)
  tab.click("Build it now")
  spot = middle_of(tab, "Take back")
  for left in [3, 2, 1, 0] {
    press_at(tab, laptop, spot)
    wait(pause)
    expect widths_of(tab) == [137, 109, 70][..left]
    expect aim_of(tab) == three_star_throws[min(left, 2)] and remembered_count(tab) == 3 - left
  }

  expect snow_of(tab) == [146_811, 0, 0]
}

test "on a phone, two taps on Take back's spot take back two throws, which roll as they did" {
  set_time_limit(120s)
  device = phone(390, 800)
  tab = open_game(device, hill: "Molehills", thrown: tied_throws[..6])
  roll(tab, tied_throws[6..])
  expect tab.is_visible("A fine last snowman") and plan_of(tab) == "Shape 70%, 250 cm tall"
  press_twice(tab, device, "Take back")
  expect widths_of(tab) == [117, 128, 128, 72, 110]
  expect aim_of(tab) == Aim(46, 15, 68, 10) and remembered_count(tab) == 2

  for _ in 0..2 {
    tab.tap("Roll")
    wait_for_throw()
  }

  expect tab.is_visible("A fine last snowman") and plan_of(tab) == "Shape 70%, 250 cm tall"
}

test "Take back works twice from a puddle, and a double click on Try again is one click" {
  set_time_limit(120s)
  tab = open_game(thrown: puddle_throws)
  press_twice(tab, laptop, "Take back")
  expect widths_of(tab).size == 6 and tab.is_visible("2 throws before the wind")
  expect aim_of(tab) == wasted_throw

  roll(tab, [wasted_throw, wasted_throw])
  press_twice(tab, laptop, "Try again")
  expect snow_of(tab) == [146_811, 0, 0] and aim_of(tab) == Aim(50, 0, 50, 10)
}

test "a double click on Next hill is one click" {
  set_time_limit(120s)
  tab = open_game(thrown: three_star_throws)
  tab.click("Build it now")
  press_twice(tab, laptop, "Next hill")
  expect record_of(tab) == "Molehills ☆☆☆"
  expect widths_of(tab).is_empty() and aim_of(tab) == Aim(50, 0, 50, 10)
}

test "after the last gust, Roll's spot does nothing and Take back's takes back" {
  set_time_limit(120s)
  tab = open_game(thrown: three_star_throws + List.filled(4, wasted_throw))
  (roll_spot, take_back_spot) = (middle_of(tab, "Roll"), middle_of(tab, "Take back"))
  roll(tab, [wasted_throw])
  press_at(tab, laptop, roll_spot)
  expect tab.is_visible("The last snowman of the winter stands 316 cm tall.")

  press_at(tab, laptop, take_back_spot)
  expect not becomes_true(2s, () => not tab.downloads().is_empty())
  expect widths_of(tab).size == 7 and tab.is_visible("1 throw before the wind")
  expect remembered_count(tab) == 1
}

// Each control that's shown, by its name, and where it is on the screen.
fn controls_of(tab: BrowserTab) -> List<(Text, BoundingBox)> {
  buttons = css("button")
  names = tab.texts(buttons).map(text => text.words().list().first() else "an icon")
  var controls = List<(Text, BoundingBox)>()
  for i, box in tab.bounding_boxes(buttons) { controls.push((names[i], box)) }
  if tab.is_visible(css("input")) {
    for box in tab.bounding_boxes(css("input")) { controls.push(("a slider", box)) }
  }

  controls
}

// Wherever two screens both have a control, it's the same one, and Take back hasn't moved.
fn expect_same_spots(before: [(Text, BoundingBox)], after: [(Text, BoundingBox)]) {
  for (name, box) in before {
    for (other_name, other_box) in after {
      if box.overlaps(other_box) { expect name == other_name }
      if name == "Take" and other_name == "Take" { expect box == other_box }
    }
  }
}

// The results have different buttons: for a snowman, for a puddle, and for the last hill.
const endings: List<(Text, List<Aim>)> = [
  ("Home Slope", three_star_throws + List.filled(5, wasted_throw)),
  ("Home Slope", puddle_throws),
  ("South Face", south_face_throws + [wasted_throw]),
]

test "no control takes another's spot as the wind brings a result, or as the player leaves it" {
  set_time_limit(480s)
  (device, scroll) =
    each((laptop, 0.0), (phone(390, 664), 0.0), (phone(320, 568), 100.0), (phone(640, 360), 50.0))
  (hill, aims) = each(endings)
  tab = open_game(device, hill: hill, thrown: aims[..aims.size - 1])
  set_aim(tab, wasted_throw)
  tab.click("Roll")
  tab.scroll_by(css("canvas"), 0.0, scroll)
  wait(500ms)
  in_play = controls_of(tab)

  expect becomes_true(15s, () => tab.is_visible("Try again"))
  at_result = controls_of(tab)
  expect_same_spots(in_play, at_result)

  tab.press("u")
  expect_same_spots(at_result, controls_of(tab))
}

test "no control takes another's spot as the player builds, and then goes on" {
  set_time_limit(240s)
  device = each(laptop, phone(390, 1400))
  tab = open_game(device, thrown: three_star_throws)
  in_play = controls_of(tab)
  tab.click("Build it now")
  at_result = controls_of(tab)
  expect_same_spots(in_play, at_result)

  tab.click(each("Try again", "Next hill", css(".hills button", showing: "Fir Wood")))
  expect_same_spots(at_result, controls_of(tab))
}

// The page scrolls up to the portrait, which could bring any button under the finger. Stet then
// drops the second tap, as it does whenever the first has put another button in its place.
test "a double tap on Build it now only builds, wherever the page has been scrolled to" {
  set_time_limit(120s)
  device = phone(390, 800)
  tab = open_game(device, thrown: three_star_throws)
  for scroll in 240..=440 by 40 {
    tab.scroll_by(css(".workshop"), 0.0, F64(scroll) - scrolled(tab))
    press_twice(tab, device, "Build it now")
    expect tab.is_visible("One to remember all summer") and tab.bounding_box(css("canvas")).y > -1.0
    wait(1s)
    tab.tap("Take back")
  }
}

test "a double click that closes the help doesn't reach the hill or a slider behind it" {
  set_time_limit(120s)
  device = each(laptop, phone(390, 664))
  tab = open_game(device, thrown: [Aim(10, 13, 93)])
  tab.click("How to play")
  tab.focus("Back to the hill")
  spot = middle_of(tab, "Back to the hill")
  if device.is_touched { tab.tap("Back to the hill") } else { tab.click("Back to the hill") }
  press_at(tab, device, spot)
  expect tab.count(role(:dialog)) == 0 and aim_of(tab) == Aim(10, 13, 93)

  // A press that comes later is meant for what's there.
  wait(1s)
  press_at(tab, device, spot)
  expect aim_of(tab) != Aim(10, 13, 93)
}

type Phase = aiming | rolling | built | snowman_by_wind | puddle

fn open_in(phase: Phase) -> BrowserTab {
  tab = open_game(thrown: match phase {
    :aiming | :rolling | :built => three_star_throws + [wasted_throw]
    :snowman_by_wind => three_star_throws + List.filled(5, wasted_throw)
    :puddle => puddle_throws
  })

  if phase is :aiming | :rolling | :built { tab.click("Take back") }
  if phase == :rolling { tab.click("Roll") }
  if phase == :built { tab.click("Build it now") }
  tab
}

// The buttons that are meant to change the attempt, or to leave it.
const deliberate: List<Text> = [
  "Roll", "Take back", "Build it now", "Start over", "Try again", "Next hill", "Molehills",
  "Fir Wood", "The Knoll", "South Face",
]

test "in each phase, every other button leaves the aims and the snowman alone" {
  set_time_limit(240s)
  tab = open_in(each(Phase.all))
  (before, saved) = (tab.texts(css("main")), tab.stored(:local, "unfinished"))
  boxes = tab.bounding_boxes(css("button"))
  for i, name in tab.texts(css("button")) {
    if deliberate.any(start => name.starts_with(start)) { continue }
    press_at(tab, laptop, Vector(boxes[i].x + 10.0, boxes[i].y + 10.0))

    // One of them opens the help.
    tab.press("escape")
    expect tab.texts(css("main")) == before and tab.stored(:local, "unfinished") == saved
  }
}

// A hill that was left during its last throw opens at its result, with a Next hill of its own.
test "a double click on Next hill stops at a hill that opens at its result" {
  set_time_limit(120s)
  tab = open_game(hill: "Molehills", thrown: tied_throws[..6])
  set_aim(tab, tied_throws[6])
  tab.click("Roll")
  choose(tab, "Home Slope")
  roll(tab, three_star_throws)
  tab.click("Build it now")
  tab.double_click("Next hill")
  expect tab.is_visible("The last snowman of the winter stands 250 cm tall.")
}
