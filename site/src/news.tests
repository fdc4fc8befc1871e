// Where the news is shown, in windows of different shapes.
import test_tabs { BoundingBox, BrowserTab, css }
import ./playing { desktop, open_on, phone, roll, scrolled, zoom }
import ./rules/aim { Aim }

with test_tabs

// In the picture's units. On every hill, the thrower's hat stays below this, and so does the ring.
const sky_height = 140.0

fn is_in_window(box: BoundingBox, width: Int, height: Int) -> Bool {
  box.x >= 0.0
    and box.x + box.width <= F64(width)
    and box.y >= 0.0
    and box.y + box.height <= F64(height)
}

// The whole hill and all the news show without scrolling, and the news covers nothing but sky.
fn expect_readable(tab: BrowserTab, width: Int, height: Int) {
  (news, picture) = (tab.bounding_box(css(".news")), tab.bounding_box(css("canvas")))
  expect scrolled(tab) == 0.0 and not tab.overflows_horizontally(css(".news"))
  expect is_in_window(news, width, height) and is_in_window(picture, width, height)
  expect not news.overlaps(picture) or news.y + news.height <= picture.y + sky_height * zoom(tab)
}

test "in a short window, the first hint shows, and then why Roll is disabled" {
  set_time_limit(120s)
  device = each(desktop(1366, 600), phone(844, 390))
  tab = open_on(device)
  for words in ["Drag downhill, and let go to roll", "The drift makes a big base"] {
    expect tab.has_text(css(".news"), words)
  }

  expect_readable(tab, device.width, device.height)
  roll(tab, [Aim(10, 13, 93, 60)])
  for words in ["Too little snow here for 60 cm", "Ball 1 stopped in the ring, 145 cm wide"] {
    expect tab.has_text(css(".news"), words)
  }

  expect_readable(tab, device.width, device.height)
}
