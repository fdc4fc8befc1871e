// The game as a whole. page_tests/ has the page's other tests, by subject.
import test_tabs
import ./page_tests/helpers { aim_of, balls_of, open_game, plan_of, record_of, roll, widths_of }
import ./rules/aim { Aim }
import ./rules/samples { three_star_throws }

with test_tabs

test "README.md's first game plays as it's shown" {
  set_time_limit(120s)
  tab = open_game()
  roll(tab, three_star_throws)
  expect widths_of(tab) == [137, 109, 70]
  tab.press("b")
  expect plan_of(tab) == "Shape 94%, 316 cm tall" and record_of(tab) == "Home Slope 94% ★★★"
  tab.press("enter")
  expect record_of(tab) == "Molehills ☆☆☆"
  expect balls_of(tab).is_empty() and aim_of(tab) == Aim(50, 0, 50, 10)
}

test "nothing breaks under random clicks and keys" {
  set_time_limit(120s)
  open_game().run_random_steps(40)
}
