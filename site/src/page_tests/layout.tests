// What fits in windows of different shapes.
import test_tabs { BoundingBox, BrowserTab, css }
import ../rules/aim { Aim }
import ../rules/samples { three_star_throws }
import ./helpers { Device, desktop, laptop, open_game, phone, resize, roll, scrolled, zoom }

with test_tabs

test "the page fits a phone, with the picture and Roll both in sight" {
  tab = open_game()
  resize(tab, desktop(360, 680))
  expect not tab.overflows_horizontally(css("html"))
  button = tab.bounding_box("Roll")
  expect button.y + button.height < 680.0
}

fn expect_no_scrolling(tab: BrowserTab) {
  for part in ["main", ".hills"] {
    box = tab.bounding_box(css(part))
    expect box.y >= 0.0 and box.y + box.height <= 800.0
  }
}

test "the whole panel fits a desktop window that's 800 pixels high" {
  set_time_limit(180s)
  tab = open_game(desktop(1280, 800))
  expect_no_scrolling(tab)
  roll(tab, three_star_throws + [Aim(50, 0, 100, 60)])
  expect_no_scrolling(tab)
  for (key, words) in [("u", "Next aim remembered"), ("b", "Save picture")] {
    tab.press(key)
    expect tab.is_visible(words)
    expect_no_scrolling(tab)
  }
}

// In the picture's units. On every hill, the thrower's hat stays below this, and so does the ring.
const sky_height = 140.0

fn is_in_window(box: BoundingBox, device: Device) -> Bool {
  box.x >= 0.0
    and box.x + box.width <= F64(device.width)
    and box.y >= 0.0
    and box.y + box.height <= F64(device.height)
}

// The whole hill and all the news show without scrolling, and the news covers nothing but sky.
fn expect_readable(tab: BrowserTab, device: Device) {
  (news, picture) = (tab.bounding_box(css(".news")), tab.bounding_box(css("canvas")))
  expect scrolled(tab) == 0.0 and not tab.overflows_horizontally(css(".news"))
  expect is_in_window(news, device) and is_in_window(picture, device)
  expect not news.overlaps(picture) or news.y + news.height <= picture.y + sky_height * zoom(tab)
}

test "in a short window, the first hint shows, and then why Roll is disabled" {
  set_time_limit(120s)
  device = each(desktop(1366, 600), phone(844, 390))
  tab = open_game(device)
  for words in ["Drag downhill, and let go to roll", "The drift makes a big base"] {
    expect tab.has_text(css(".news"), words)
  }

  expect_readable(tab, device)
  roll(tab, [Aim(10, 13, 93, 60)])
  for words in ["Too little snow here for 60 cm", "Ball 1 stopped in the ring, 145 cm wide"] {
    expect tab.has_text(css(".news"), words)
  }

  expect_readable(tab, device)
}

// From the smallest windows up, with sizes on both sides of each change of layout.
fn windows() -> List<Device> {
  upright_phones = [phone(320, 480), phone(360, 560), phone(390, 664), phone(430, 740)]
  upright_phones + [640, 740, 844, 1050, 1051, 1366].flat_map(width => {
    [360, 500, 620, 621, 800, width, 1400].map(height => desktop(width, height))
  })
}

// Checks each window, and returns how far down it Take back is.
fn check_windows(tab: BrowserTab) -> List<F64> {
  windows().map(device => {
    resize(tab, device)
    expect_readable(tab, device)
    tab.bounding_box("Take back").y
  })
}

// A search of each hill's first throws found none with longer news than this one.
const wordy_throw = Aim(20, 48, 100, 60)

test "in every window, the news can be read however long it is, and doesn't move the controls" {
  set_time_limit(240s)
  device = each(laptop, phone(390, 664))
  tab = open_game(device, hill: "Molehills", thrown: [wordy_throw])
  expect tab.texts(css(".news")) == [
    "Too little snow here for 60 cm. Ball 1 stopped off to the side, 136 cm wide, with 1 hat, "
      + "1 carrot, 3 lumps of coal, 2 twigs, 2 pine cones, 2 sprigs of holly, 13 leaves.",
  ]
  places = check_windows(tab)

  tab.press("u")
  expect tab.has_text(css(".news"), "Drag downhill") and check_windows(tab) == places
  tab.press("r")
  expect tab.is_visible("Rolling…") and check_windows(tab) == places
}
