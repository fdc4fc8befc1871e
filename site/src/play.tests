import test_tabs { BrowserTab, becomes_true, css }
import ./playing { choose, open_game }
import ./rules/samples { three_star_throws }

with test_tabs

// These leave a three-star trio in the ring on South Face, with one throw to go.
const south_face_throws: List<Aim> = [
  Aim(90, -26, 77), Aim(27, 37, 22), Aim(46, -6, 61), Aim(11, 23, 28),
]

test "a snowman's stars are won as soon as the last ball stops" {
  set_time_limit(120s)
  tab = open_game()
  choose(tab, "South Face")
  playing.roll(tab, south_face_throws)
  playing.set_aim(tab, Aim(0, 0, 0))
  tab.click("Roll")
  expect becomes_true(15s, () => tab.has_text(css(".news"), "Ball 5 stopped"))
  choose(tab, "Molehills")
  expect tab.texts(css(".hills button"))[4].ends_with("★★★")
}

test "a trio that's ready to build outlasts a look at another hill, and a reload" {
  set_time_limit(120s)
  tab = open_game()
  playing.roll(tab, three_star_throws)
  choose(tab, "Molehills")
  choose(tab, "Home Slope")
  expect tab.texts(css("#plan")) == ["Shape 94%, 316 cm tall"]
  tab.reload()
  tab.click("Build it now")
  expect tab.texts(css(".hills button"))[0] == "Home Slope 94% ★★★"
}
