import test_tabs { BrowserTab, TestColor, css, wait }
import ./picture/camera { to_picture }
import ./playing { choose, color_at, open_game, roll, screens }
import ./rules/aim { Aim }
import ./rules/hill { Hill }
import ./rules/hills { hills }
import ./rules/samples { played }

with test_tabs

const green = TestColor { r: 23, g: 121, b: 79, a: 255 }
const gray = TestColor { r: 104, g: 112, b: 136, a: 255 }

fn ground_color(tab: BrowserTab, hill: Hill, position: Vector) -> TestColor {
  point = to_picture(hill, position)
  color_at(tab, point.x, point.y)
}

type Mark = dot_in | edge | dot_out

// The marks that are met on a walk out of the ring, which passes through a ball's spot near the
// edge.
fn marks_outward(tab: BrowserTab, hill: Hill, spot: Vector) -> List<Mark> {
  var marks = List<Mark>()
  for tenths in 140..=200 by 2 {
    position = hill.site + (spot - hill.site).with_length(F64(tenths) / 10.0)
    mark = mark_of(ground_color(tab, hill, position)) else continue
    if marks.last() != mark { marks.push(mark) }
  }

  marks
}

fn mark_of(color: TestColor) -> Mark? {
  if color == green { return :dot_in }
  if color == gray { return :dot_out }
  if color.r > color.g + 50 and color.b >= color.g { :edge } else { none }
}

// The 113 cm ball is out by 1.5 cm, and the 136 cm ball is in by 6. Each covers the edge.
test "between throws, each ball's spot shows on its own side of the ring's edge" {
  set_time_limit(180s)
  aims = [Aim(81, -20, 87), Aim(30, 0, 60), Aim(50, -8, 90), Aim(10, 12, 40), Aim(40, 0, 100)]
  tab = open_game()
  choose(tab, "Fir Wood")
  roll(tab, aims)
  expect tab.texts(css(".balls li:not(.unthrown)"))
    == ["136 base", "79 out", "113 out", "66 head", "74 body"]
  expect tab.texts(css("#plan")) == ["Shape 77%, 276 cm tall"]

  spots = played(hills[2], aims).balls.map(ball => ball.position)
  for (width, height) in screens {
    tab.resize(width, height)
    wait(500ms)
    expect marks_outward(tab, hills[2], spots[2]) == [:edge, :dot_out]
    expect marks_outward(tab, hills[2], spots[0]) == [:dot_in, :edge]
    for spot in spots[3..] { expect ground_color(tab, hills[2], spot) == green }
  }

  tab.click("Roll")
  wait(500ms)
  expect ground_color(tab, hills[2], spots[4]) != green
}
