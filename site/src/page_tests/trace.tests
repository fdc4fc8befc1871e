// The violet trace of a throw that was taken back.
import test_tabs { TestColor, css, wait }
import ../picture/ball_marks { BallMarks }
import ../rules/hills { hills }
import ../rules/samples { played, three_star_throws, wrecking_throw }
import ../rules/trace { Trace }
import ./helpers {
  choose, color_at, ground_color, has_trace, open_game, resize, roll, wide_and_narrow, zoom,
}

with test_tabs

fn is_violet(color: TestColor) -> Bool { color.b > color.r > color.g + 20 }

test "a trace shows its whole path on snow and grass, and its end, until the next throw" {
  set_time_limit(240s)
  before = played(hills[0], three_star_throws)
  trace = Trace(before, wrecking_throw, played(hills[0], three_star_throws + [wrecking_throw]))
  tab = open_game()
  roll(tab, three_star_throws + [wrecking_throw])
  tab.click("Take back")
  expect tab.name_of(css("canvas")).ends_with("ended at 82 cm, out of the ring")

  // The thrower steps aside, so that the aiming dots don't cover the path.
  tab.type("Stand", "0")
  along = [10, 50, 100, 150, 200].map(tick => trace.path[tick]) + [trace.ball.position]
  for device in wide_and_narrow {
    resize(tab, device, pixel_ratio: 2.0)
    wait(500ms)
    for position in along { expect is_violet(ground_color(tab, hills[0], position)) }

    marks = BallMarks(before, trace, max(15.0, 10.0 / zoom(tab)))
    pill = marks.trace_tag?.pill else panic("a trace has a tag")
    expect marks.trace_tag?.words == "82 out"
    expect is_violet(color_at(tab, pill.center.x, pill.center.y - 0.94 * pill.radius))
  }

  tab.click("Roll")
  wait(500ms)
  expect not has_trace(tab)
  for position in along { expect not is_violet(ground_color(tab, hills[0], position)) }
}

type Sequel = build | start_over | leave | reload

test "a trace goes when the player builds, starts over, leaves or reloads" {
  set_time_limit(240s)
  tab = open_game(thrown: three_star_throws + [wrecking_throw])
  tab.click("Take back")
  expect has_trace(tab)
  match each(Sequel.all) {
    :build => for key in ["b", "u"] { tab.press(key) }
    :start_over => tab.click("Start over")
    :leave => for name in ["Molehills", "Home Slope"] { choose(tab, name) }
    :reload => tab.reload()
  }

  expect tab.name_of(css("canvas")) == "A snowy hill"
}
