import test_tabs { BrowserTab, wait }
import ../page_tests/helpers { choose, color_at, open_game, resize, roll, wide_and_narrow }
import ../rules/aim { Aim }
import ../rules/hill { Patch }
import ../rules/hills { hills }
import ../rules/samples { south_face_throws, tied_throws }

with test_tabs

// The point is given in radii from the mound's center.
fn brightness_at(tab: BrowserTab, hill: Hill, mound: Patch, point: (F64, F64)) -> Int {
  offset = Vector(point.0 * scale_at(mound.center.y), point.1 * row_height) * mound.radius
  Vector { x, y } = to_picture(hill, mound.center) + offset
  color = color_at(tab, x, y)
  (Int(color.r) + color.g + color.b) / 3
}

// This goes by the middle one of several pairs, so that a leaf or a blade of grass doesn't count.
fn contrast(tab: BrowserTab, hill: Hill, mound: Patch, pairs: [((F64, F64), (F64, F64))]) -> Int {
  differences = pairs.map(((light, dark)) => {
    brightness_at(tab, hill, mound, light) - brightness_at(tab, hill, mound, dark)
  })

  differences.sorted()[pairs.size / 2]
}

// A mound's two sides can be compared only if it's `plain`, which is all snow or all grass.
fn expect_mounds_to_show(tab: BrowserTab, hill: Hill, plain: [Patch]) {
  across_outline = [10, 12, 14, 16, 24, 26, 28].map(n => (crest(0.75)[n], crest(0.875)[n]))
  across_mound = [-0.2, -0.1, 0.0, 0.1, 0.2].map(y => ((-0.4, y - 0.2), (0.5, y + 0.1)))
  for device in wide_and_narrow {
    resize(tab, device)
    wait(500ms)
    for mound in hill.mounds { expect contrast(tab, hill, mound, across_outline) >= 25 }
    for mound in plain { expect contrast(tab, hill, mound, across_mound) >= 40 }
  }
}

fn expect_mounds_to_outlast(hill: Hill, aims: [Aim], bared: [Patch]) {
  tab = open_game()
  choose(tab, hill.name)
  expect_mounds_to_show(tab, hill, hill.mounds)
  roll(tab, aims)
  expect_mounds_to_show(tab, hill, bared)
}

expect hills.map(hill => hill.mounds.size) == [0, 5, 0, 1, 1]

test "all five molehills show, even when the middle one has thawed" {
  set_time_limit(180s)
  expect_mounds_to_outlast(hills[1], tied_throws[..6], [hills[1].mounds[2]])
}

test "the knoll shows, even with a track over it" {
  set_time_limit(120s)
  expect_mounds_to_outlast(hills[3], [Aim(45, 0, 90)], [])
}

test "South Face's mound shows in the sun, and on the grass" {
  set_time_limit(120s)
  expect_mounds_to_outlast(hills[4], south_face_throws, hills[4].mounds)
}

test "a mound has a sign until the first throw" {
  set_time_limit(120s)
  tab = open_game()
  choose(tab, "Molehills")
  wait(500ms)

  // This is on the sign's dark blue, just below its word.
  on_sign = (0.0, 1.05)
  expect brightness_at(tab, hills[1], hills[1].mounds[0], on_sign) < 140
  tab.click("Roll")
  wait(500ms)
  expect brightness_at(tab, hills[1], hills[1].mounds[0], on_sign) > 200
}
