// What the builder makes of the balls.
import test_tabs { BrowserTab, css, role, wait }
import ../rules/aim { Aim }
import ../rules/samples { three_star_throws, tied_throws, wrecking_throw }
import ./helpers { balls_of, choose, open_game, plan_of, record_of, roll, widths_of }

with test_tabs

test "the builder sizes up each ball, and plans a snowman from the best three" {
  set_time_limit(120s)
  tab = open_game()
  expect tab.has_text(css("#wish"), "4 : 3 : 2")
  roll(tab, three_star_throws[..2])
  expect tab.texts(css(".balls .usable")) == ["137 in", "109 in"]
  expect tab.texts(css("#wish")) == ["A 137 cm base wants a body of 103 and a head of 69."]
  expect tab.has_text(css(".news"), "Ball 2 stopped in the ring, 109 cm wide, with 1 carrot")
  expect tab.count(css(".goals .earned")) == 0 and plan_of(tab) == ""

  // The body is off by 6.25 cm and the head by 1.5, which together are 5.7% of the base.
  roll(tab, [three_star_throws[2], Aim(100, 0, 0)])
  expect tab.texts(css(".balls .usable")) == ["137 base", "109 body", "70 head"]
  expect balls_of(tab)[3].ends_with("out")
  expect plan_of(tab) == "Shape 94%, 316 cm tall"
  expect tab.count(css(".goals .earned")) == 3
}

// What a screen reader is told that each ball carries.
fn keepsakes_shown(tab: BrowserTab) -> List<Text> {
  List.filled_by(balls_of(tab).size, ball => {
    ["carrot", "scarf", "hat"]
      .filter(name => {
        tab.is_visible(
          css(".balls li:nth-child({ball + 1}) [role=img][aria-label='Carries the {name}']")
        )
      })
      .join(" ")
  })
}

test "a better head takes the first one's place, and that's the snowman that is built" {
  set_time_limit(120s)
  tab = open_game()
  roll(tab, three_star_throws + [Aim(50, 0, 100)])

  // A 137 cm base wants a head of 68.5, so 67 is nearer than 72.
  expect tab.texts(css(".balls .usable")) == ["137 base", "110 body", "72 spare", "67 head"]
  expect plan_of(tab) == "Shape 93%, 314 cm tall"
  expect keepsakes_shown(tab) == ["scarf", "carrot", "hat", ""]

  roll(tab, List.filled(4, Aim(50, 0, 100)))
  wait(3s)
  expect tab.is_visible("The last snowman of the winter stands 314 cm tall.")

  // The hat is in the spare ball, so it costs a star.
  expect tab.has_text(css("#collected"), "Stuck in it: 1 scarf, 1 carrot")
  expect tab.is_visible("A fine last snowman")
  expect record_of(tab) == "Home Slope 93% ★★☆"
}

test "the plan is given up when one of its balls is knocked out of the ring" {
  set_time_limit(120s)
  tab = open_game()
  roll(tab, three_star_throws)
  expect plan_of(tab) == "Shape 94%, 316 cm tall" and tab.is_enabled("Build it now")

  roll(tab, [wrecking_throw])
  expect balls_of(tab) == ["137 in", "109 in", "80 out", "82 out"]
  expect plan_of(tab) == "" and tab.count(css(".goals .earned")) == 0
  tab.press("b")
  expect tab.is_disabled("Build it now")
}

test "of two bases of one width, the builder takes the one whose scarf earns a star" {
  set_time_limit(120s)
  tab = open_game()
  choose(tab, "Molehills")
  roll(tab, tied_throws)
  expect widths_of(tab) == [117, 128, 128, 72, 110, 50, 41]
  roles = balls_of(tab)
  expect [1, 2, 3, 5].map(ball => roles[ball]) == ["128 spare", "128 base", "72 body", "50 head"]
  expect plan_of(tab) == "Shape 70%, 250 cm tall"
  expect record_of(tab) == "Molehills 70% ★★☆"
}
