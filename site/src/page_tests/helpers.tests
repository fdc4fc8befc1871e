// How every page test opens the game, plays it and reads it back. There are no tests here.
import json
import test_tabs { BrowserTab, TestColor, css, open_blank_tab, wait }
import ../picture/camera
import ../rules/aim { Aim, Aims }
import ../rules/hill { Hill }
import ../rules/unfinished { Unfinished }
import ../rules/vector { Vector }

// Opening the game

// A window's size, and whether it's pressed with a finger.
pub data Device { width: Int, height: Int, is_touched: Bool }

pub fn desktop(width: Int, height: Int) -> Device { Device { width, height, is_touched: false } }
pub fn phone(width: Int, height: Int) -> Device { Device { width, height, is_touched: true } }

pub const laptop = desktop(1280, 800)

// The picture is large in one, and as small as a phone's in the other.
pub const wide_and_narrow: List<Device> = [desktop(1500, 1000), desktop(390, 800)]

// Opens a tab, which shares its storage with the test's others. Any `thrown` aims are saved there
// first, which is much quicker than playing them.
pub fn open_game(device: Device = laptop, hill: Str? = none, thrown: [Aim] = []) -> BrowserTab {
  tab = open_blank_tab()
  if device.is_touched { tab.add_touch_screen() }
  resize(tab, device)
  if hill is some(name) { tab.store(:local, "hill", json.encode(name)) }
  if not thrown.is_empty() {
    var saved = Unfinished {}
    saved.keep(hill else "Home Slope", Aims { thrown })
    tab.store(:local, "unfinished", json.encode(saved))
  }

  tab.visit("/")
  tab.set_frame_rate(4)
  wait(500ms)
  tab
}

// A tab gets a touch screen only as it opens, so this changes just its size.
pub fn resize(tab: BrowserTab, device: Device, pixel_ratio: F64 = 1.0) {
  tab.resize(device.width, device.height, pixel_ratio: pixel_ratio)
}

// Playing it

// By this long after Roll, a test's ball has stopped and the gust has passed.
pub const throw_time = 9s

pub fn wait_for_throw() { wait(throw_time) }

pub fn choose(tab: BrowserTab, name: Str) { tab.click(css(".hills button", showing: name)) }

pub fn set_aim(tab: BrowserTab, aim: Aim) {
  tab.type("Stand", "{aim.place}")
  tab.type("Aim", "{aim.angle}")
  tab.type("Push", "{aim.push}")
  tab.type("Size", "{aim.size}")
}

pub fn roll(tab: BrowserTab, aims: [Aim]) {
  for aim in aims {
    set_aim(tab, aim)
    tab.click("Roll")
    wait_for_throw()
  }
}

// The point is in the picture's units.
pub fn point_at(tab: BrowserTab, x: F64, y: F64) {
  tab.point_at(css("canvas"), x * zoom(tab), y * zoom(tab))
}

// Presses above the middle of the hill's left half, and pulls down and to the right.
pub fn pull(tab: BrowserTab) {
  point_at(tab, 352.0, 220.0)
  tab.pointer_down()
  point_at(tab, 442.0, 340.0)
}

// A spot on the screen, in pixels from the window's top left corner.
pub fn middle_of(tab: BrowserTab, target: Str) -> Vector {
  box = tab.bounding_box(target)
  Vector(box.x + box.width / 2.0, box.y + box.height / 2.0)
}

pub fn scrolled(tab: BrowserTab) -> F64 { -tab.bounding_box(css("html")).y }

// Presses whatever is at a spot on the screen.
pub fn press_at(tab: BrowserTab, device: Device, spot: Vector) {
  if device.is_touched {
    tab.finger_down(css("html"), spot.x, spot.y + scrolled(tab))
    tab.finger_up()
  } else {
    tab.point_at(css("html"), spot.x, spot.y + scrolled(tab))
    tab.pointer_down()
    tab.pointer_up()
  }
}

// Reading the panel

// Where the sliders are.
pub fn aim_of(tab: BrowserTab) -> Aim {
  [place, angle, push, size] = ["Stand", "Aim", "Push", "Size"].filter_map(
    name => tab.value(name).to_int()
  ) else panic("each slider has a number")
  Aim(place, angle, push, size)
}

// The words beside the sliders.
pub fn readings(tab: BrowserTab) -> List<Text> { tab.texts(css(".slider span")) }

pub fn has_thrown(tab: BrowserTab) -> Bool { not tab.has_text(css("#throws-left"), "8 throws") }
pub fn remembered_count(tab: BrowserTab) -> Int { tab.count(css(".pips .remembered")) }

// Each ball's width and role, in the order thrown.
pub fn balls_of(tab: BrowserTab) -> List<Text> { tab.texts(css(".balls li:not(.unthrown)")) }

pub fn widths_of(tab: BrowserTab) -> List<Int> { tab.texts(css(".balls b")).map(number_in) }
pub fn plan_of(tab: BrowserTab) -> Text { tab.texts(css("#plan")).join("") }

// The units on the ground, in balls and melted.
pub fn snow_of(tab: BrowserTab) -> List<Int> { tab.texts(css(".ledger dd")).map(number_in) }

// Each hill's name and record.
pub fn records_of(tab: BrowserTab) -> List<Text> { tab.texts(css(".hills button")) }

// The same, for the hill that's being played.
pub fn record_of(tab: BrowserTab) -> Text { tab.texts(css(".hills [aria-pressed=true]")).join("") }

// The panel is as `three_star_throws` leave it.
pub fn expect_three_star_trio(tab: BrowserTab) {
  expect balls_of(tab) == ["137 base", "109 body", "70 head"]
  expect plan_of(tab) == "Shape 94%, 316 cm tall"
  expect snow_of(tab) == [103_888, 17_025, 25_898]
  expect tab.is_visible("5 throws before the wind")
}

fn number_in(text: Text) -> Int {
  number = text.replace(",", "").to_int() else panic("{text} isn't a number")
  expect text == number.with_commas()
  number
}

// Reading the picture

pub const carrot_orange = TestColor { r: 245, g: 124, b: 28, a: 255 }

// A ball's dot and tag have these colors, in the ring and out of it.
pub const green = TestColor { r: 23, g: 121, b: 79, a: 255 }
pub const gray = TestColor { r: 104, g: 112, b: 136, a: 255 }

pub fn is_snow(color: TestColor) -> Bool { color.b > 215 and color.r > 150 }

// How many of the screen's pixels there are to one of the picture's units.
pub fn zoom(tab: BrowserTab) -> F64 { tab.bounding_box(css("canvas")).width / camera.width }

pub fn has_trace(tab: BrowserTab) -> Bool { tab.name_of(css("canvas")).contains("trace") }

// The point is in the picture's units.
pub fn color_at(tab: BrowserTab, x: F64, y: F64) -> TestColor {
  scale = zoom(tab)
  tab.color_at(css("canvas"), x * scale, y * scale)
}

// The position is in cells.
pub fn ground_color(tab: BrowserTab, hill: Hill, position: Vector) -> TestColor {
  point = camera.to_picture(hill, position)
  color_at(tab, point.x, point.y)
}
