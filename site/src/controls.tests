import test_tabs { BrowserTab, becomes_true, css, wait }
import ./playing { aim_of, balls_of, open_game, plan_of, remembered_count, roll, set_aim, snow_of }
import ./rules/samples { three_star_throws }

with test_tabs

fn expect_good_three(tab: BrowserTab) {
  expect balls_of(tab) == ["137 base", "109 body", "70 head"]
  expect plan_of(tab) == "Shape 94%, 316 cm tall"
  expect snow_of(tab) == "103,888 / 17,025 / 25,898"
  expect tab.is_visible("5 throws before the wind")
}

test "a throw that wrecked the plan is taken back, and goes the same way again" {
  set_time_limit(180s)
  tab = open_game()
  roll(tab, three_star_throws + [Aim(70, -10, 80)])
  expect balls_of(tab)[2] == "80 out" and plan_of(tab) == ""
  expect snow_of(tab) == "97,721 / 19,942 / 29,148"

  set_aim(tab, Aim {})
  tab.click("Take back")
  expect_good_three(tab)
  expect aim_of(tab) == Aim(70, -10, 80)

  tab.click("Roll")
  wait(9s)
  expect snow_of(tab) == "97,721 / 19,942 / 29,148"
}

test "a throw is taken back at once, while it rolls or in its gust" {
  set_time_limit(180s)
  tab = open_game()
  roll(tab, three_star_throws)
  set_aim(tab, Aim(50, 0, 100))
  tab.click("Roll")
  wait(2s)
  expect tab.is_visible("Rolling…")
  tab.press("u")
  expect_good_three(tab)

  tab.click("Roll")
  expect becomes_true(9s, () => tab.has_text(css(".news"), "Ball 4 stopped"))
  tab.press("u")
  wait(2s)
  expect_good_three(tab)
}

test "every throw is taken back, the first is mended, and the rest are rolled as remembered" {
  set_time_limit(180s)
  tab = open_game()
  expect tab.is_disabled("Take back")
  roll(tab, three_star_throws)
  for _ in 0..3 { tab.click("Take back") }
  tab.press("u")
  expect snow_of(tab) == "146,811 / 0 / 0" and tab.is_disabled("Take back")
  expect tab.has_text(css("#wish"), "Stop three balls")

  tab.reload()
  expect tab.is_visible("8 throws before the wind") and aim_of(tab) == Aim(10, 13, 93)
  expect remembered_count(tab) == 3 and tab.is_visible("Next 3 aims remembered")

  tab.type("Stand", "12")
  for (remembered, next) in [(2, Aim(61, -21, 12)), (1, Aim(91, -33, 11)), (0, Aim(91, -33, 11))] {
    thrown = aim_of(tab)
    tab.click("Roll")
    wait(1s)
    expect aim_of(tab) == thrown
    wait(8s)
    expect aim_of(tab) == next and remembered_count(tab) == remembered
    expect tab.is_visible("Next aim remembered") == (remembered == 1)
  }

  expect balls_of(tab) == ["138 base", "109 body", "70 head"]
  expect plan_of(tab) == "Shape 95%, 317 cm tall"
}
