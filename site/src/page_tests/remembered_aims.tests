// The aims that are kept from throws that were taken back.
import test_tabs { css, wait }
import ../rules/aim { Aim }
import ../rules/samples { three_star_throws, wrecking_throw }
import ./helpers {
  aim_of, balls_of, choose, open_game, plan_of, remembered_count, roll, snow_of, throw_time,
}

with test_tabs

test "every throw is taken back, the first is mended, and the rest are rolled as remembered" {
  set_time_limit(180s)
  tab = open_game()
  expect tab.is_disabled("Take back")
  roll(tab, three_star_throws)
  for _ in 0..3 { tab.click("Take back") }
  tab.press("u")
  expect snow_of(tab) == [146_811, 0, 0] and tab.is_disabled("Take back")
  expect tab.has_text(css("#wish"), "Stop three balls")

  tab.reload()
  expect tab.is_visible("8 throws before the wind") and aim_of(tab) == Aim(10, 13, 93)
  expect remembered_count(tab) == 3 and tab.is_visible("Next 3 aims remembered")

  tab.type("Stand", "12")
  for (remembered, next) in [(2, Aim(61, -21, 12)), (1, Aim(91, -33, 11)), (0, Aim(91, -33, 11))] {
    thrown = aim_of(tab)
    tab.click("Roll")
    wait(1s)
    expect aim_of(tab) == thrown
    wait(throw_time - 1s)
    expect aim_of(tab) == next and remembered_count(tab) == remembered
    expect tab.is_visible("Next aim remembered") == (remembered == 1)
  }

  expect balls_of(tab) == ["138 base", "109 body", "70 head"]
  expect plan_of(tab) == "Shape 95%, 317 cm tall"
}

test "an untouched hill keeps its remembered aims, until the player starts over" {
  set_time_limit(120s)
  tab = open_game(thrown: three_star_throws + [wrecking_throw])
  expect balls_of(tab).size == 4 and remembered_count(tab) == 0
  for _ in 0..4 { tab.press("u") }
  choose(tab, "Molehills")
  expect remembered_count(tab) == 0 and tab.is_disabled("Start over")
  choose(tab, "Home Slope")
  expect balls_of(tab).is_empty() and remembered_count(tab) == 4 and aim_of(tab) == Aim(10, 13, 93)

  tab.click("Start over")
  tab.reload()
  expect remembered_count(tab) == 0 and aim_of(tab) == Aim {}
}

type Afterward = take_back | try_again | leave | reload

test "an attempt that has ended keeps its remembered aims only if it's taken back" {
  set_time_limit(180s)
  afterward = each(Afterward.all)
  tab = open_game(thrown: three_star_throws + [wrecking_throw])
  tab.click("Take back")
  tab.click("Build it now")
  match afterward {
    :take_back => {
      tab.click("Take back")
      tab.reload()
    }
    :try_again => tab.click("Try again")
    :leave => for name in ["Molehills", "Home Slope"] { choose(tab, name) }
    :reload => tab.reload()
  }

  expect (balls_of(tab).size, remembered_count(tab), aim_of(tab))
    == if afterward == :take_back { (3, 1, wrecking_throw) } else { (0, 0, Aim {}) }
}
