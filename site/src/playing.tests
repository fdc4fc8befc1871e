// Steps that the page tests share.
import json
import test_tabs { BrowserTab, TestColor, css, open_blank_tab, open_tab, wait }
import ./picture/camera
import ./rules/aim { Aim }
import ./rules/unfinished { Unfinished }
import ./rules/vector { Vector }

// A desktop's window, and a phone's.
pub const screens: List<(Int, Int)> = [(1500, 1000), (390, 800)]

pub fn open_game() -> BrowserTab {
  tab = open_tab("/")
  tab.set_frame_rate(4)
  wait(500ms)
  tab
}

pub fn choose(tab: BrowserTab, name: Str) { tab.click(css(".hills button", showing: name)) }

pub fn set_aim(tab: BrowserTab, aim: Aim) {
  tab.type("Stand", "{aim.place}")
  tab.type("Aim", "{aim.angle}")
  tab.type("Push", "{aim.push}")
  tab.type("Size", "{aim.size}")
}

// Throws each ball, and waits for it to stop and for the gust to pass.
pub fn roll(tab: BrowserTab, aims: [Aim]) {
  for aim in aims {
    set_aim(tab, aim)
    tab.click("Roll")
    wait(9s)
  }
}

// What the sliders read.
pub fn aim_of(tab: BrowserTab) -> Aim {
  [place, angle, push, size] = ["Stand", "Aim", "Push", "Size"].filter_map(
    name => tab.value(name).to_int()
  ) else panic("each slider has a number")
  Aim(place, angle, push, size)
}

pub fn readings(tab: BrowserTab) -> List<Text> { tab.texts(css(".throw label span")) }
pub fn remembered_count(tab: BrowserTab) -> Int { tab.count(css(".pips .remembered")) }
pub fn balls_of(tab: BrowserTab) -> List<Text> { tab.texts(css(".balls li:not(.unthrown)")) }
pub fn plan_of(tab: BrowserTab) -> Text { tab.texts(css("#plan")).join("") }

// The snow on the ground, in balls and melted.
pub fn snow_of(tab: BrowserTab) -> Text { tab.texts(css(".ledger dd")).join(" / ") }

// How many of the screen's pixels there are to one of the picture's units.
pub fn zoom(tab: BrowserTab) -> F64 { tab.bounding_box(css("canvas")).width / camera.width }

pub fn color_at(tab: BrowserTab, x: F64, y: F64) -> TestColor {
  scale = zoom(tab)
  tab.color_at(css("canvas"), x * scale, y * scale)
}

pub const carrot_orange = TestColor { r: 245, g: 124, b: 28, a: 255 }

// A window's size, and whether it's pressed with a finger.
pub data Device { width: Int, height: Int, is_touched: Bool }

pub fn desktop(width: Int, height: Int) -> Device { Device { width, height, is_touched: false } }
pub fn phone(width: Int, height: Int) -> Device { Device { width, height, is_touched: true } }

// Opens the game on a saved attempt, which is much quicker than playing its throws.
pub fn open_on(device: Device, aims: [Aim] = [], hill: Str = "Home Slope") -> BrowserTab {
  var saved = Unfinished {}
  saved.keep(hill, aims, [])
  tab = open_blank_tab()
  if device.is_touched { tab.add_touch_screen() }
  tab.resize(device.width, device.height)
  tab.store(:local, "hill", json.encode(hill))
  tab.store(:local, "unfinished", json.encode(saved))
  tab.visit("/")
  tab.set_frame_rate(4)
  wait(500ms)
  tab
}

// A spot on the screen, in pixels from the window's top left corner.
pub fn middle_of(tab: BrowserTab, target: Str) -> Vector {
  box = tab.bounding_box(target)
  Vector(box.x + box.width / 2.0, box.y + box.height / 2.0)
}

pub fn scrolled(tab: BrowserTab) -> F64 { -tab.bounding_box(css("html")).y }

// Presses whatever is at a spot on the screen.
pub fn press_at(tab: BrowserTab, device: Device, spot: Vector) {
  if device.is_touched {
    tab.finger_down(css("html"), spot.x, spot.y + scrolled(tab))
    tab.finger_up()
  } else {
    tab.point_at(css("html"), spot.x, spot.y + scrolled(tab))
    tab.pointer_down()
    tab.pointer_up()
  }
}

// The balls' widths, in the order thrown.
pub fn widths_of(tab: BrowserTab) -> List<Int> {
  tab.texts(css(".balls b")).filter_map(text => text.to_int())
}
