import test_tabs { css }
import ./playing { open_game, roll, three_star_throws }
import ./rules/aim { Aim }

test "the builder sizes up each ball, and plans a snowman from the best three" with test_tabs {
  set_time_limit(120s)
  tab = open_game()
  expect tab.has_text(css("#wish"), "4 : 3 : 2")
  roll(tab, three_star_throws[..2])
  expect tab.texts(css(".balls .usable")) == ["137 in", "109 in"]
  expect tab.texts(css("#wish")) == ["A 137 cm base wants a body of 103 and a head of 69."]
  expect tab.has_text(css(".news"), "Ball 2 stopped in the ring, 109 cm wide, with 1 carrot")
  expect tab.count(css(".goals .earned")) == 0 and tab.count(css("#plan")) == 0

  // The body is off by 6.25 cm and the head by 1.5, which together are 5.7% of the base.
  roll(tab, [three_star_throws[2], Aim(100, 0, 0)])
  expect tab.texts(css(".balls .usable")) == ["137 base", "109 body", "70 head"]
  expect tab.has_text(css(".balls li:nth-child(4)"), "out")
  expect tab.texts(css("#plan")) == ["Shape 94%, 316 cm tall"]
  expect tab.count(css(".goals .earned")) == 3
}
