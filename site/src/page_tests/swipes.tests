// A finger on the sliders.
import test_tabs { BrowserTab, css }
import ../rules/aim { Aim }
import ../rules/samples { three_star_throws }
import ../rules/vector { Vector }
import ./helpers {
  aim_of, middle_of, open_game, phone, plan_of, readings, scrolled, wait_for_throw, widths_of,
}

with test_tabs

const sliders: List<Text> = ["Stand", "Aim", "Push", "Size"]
const remembered = Aim(91, -33, 11, 10)

fn open_with_remembered_aim() -> BrowserTab {
  tab = open_game(phone(390, 664), thrown: three_star_throws)
  tab.tap("Take back")
  tab
}

// `along` says where on the slider the finger lands, from 0 to 1.
fn swipe(tab: BrowserTab, slider: Str, along: F64, stroke: Vector) {
  box = tab.bounding_box(slider)
  (x, y) = (box.width * along, box.height / 2.0)
  tab.finger_down(slider, x, y)
  tab.finger_move(slider, x + stroke.x, y + stroke.y)
  tab.finger_up()
}

fn scroll_to_top(tab: BrowserTab) { tab.scroll_by(css(".countdown"), 0.0, -2000.0) }

test "swipes up from each slider scroll the page, and the remembered aim then rolls as it did" {
  set_time_limit(120s)
  tab = open_with_remembered_aim()
  for slider in sliders {
    scroll_to_top(tab)
    swipe(tab, slider, 0.5, Vector(0.0, -150.0))
    expect scrolled(tab) > 50.0 and aim_of(tab) == remembered
  }

  tab.tap("Roll")
  wait_for_throw()
  expect widths_of(tab) == [137, 109, 70] and plan_of(tab) == "Shape 94%, 316 cm tall"
  swipe(tab, "Size", 0.05, Vector(230.0, 0.0))
  expect aim_of(tab) == Aim(91, -33, 11, 60)
}

// The diagonals matter, since the page and the slider may each take one for its own.
const strokes: List<Vector> = [
  Vector(0.0, -80.0), Vector(0.0, 80.0), Vector(30.0, -80.0), Vector(-60.0, 70.0),
  Vector(64.0, -64.0), Vector(-64.0, 64.0), Vector(70.0, -60.0), Vector(-50.0, 20.0),
  Vector(70.0, 0.0), Vector(0.0, 0.0),
]

test "a touch on a slider either scrolls the page or sets that slider, and never both" {
  set_time_limit(240s)
  tab = open_with_remembered_aim()
  for n, slider in sliders {
    for stroke in strokes {
      tab.scroll_by(css(".countdown"), 0.0, 200.0 - scrolled(tab))
      tab.type(slider, "10")
      before = readings(tab)
      swipe(tab, slider, 0.45, stroke)

      has_scrolled = scrolled(tab) != 200.0
      if stroke.x.abs() != stroke.y.abs() {
        expect has_scrolled == (stroke.y.abs() > stroke.x.abs())
      }

      for i, reading in readings(tab) {
        expect (reading != before[i]) == (i == n and not has_scrolled)
      }

      expect (tab.value(slider) == "10") == has_scrolled
    }
  }
}

test "after a swipe, the keys still work the slider" {
  set_time_limit(120s)
  tab = open_with_remembered_aim()
  swipe(tab, "Size", 0.5, Vector(0.0, -150.0))
  tab.press_in("Size", "right")
  expect aim_of(tab) == Aim(91, -33, 11, 11)
}

test "a swipe that begins while a ball rolls doesn't undo the aim that's remembered next" {
  set_time_limit(120s)
  tab = open_with_remembered_aim()
  for key in ["u", "r"] { tab.press(key) }
  spot = middle_of(tab, "Stand")
  tab.finger_down(css("html"), spot.x, spot.y)
  wait_for_throw()
  tab.finger_move(css("html"), spot.x, spot.y - 150.0)
  tab.finger_up()
  expect scrolled(tab) > 50.0 and aim_of(tab) == remembered
}
