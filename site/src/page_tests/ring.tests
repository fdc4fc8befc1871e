// The ring, and the dots and tags that say which balls are in it.
import test_tabs { BrowserTab, TestColor, css, wait }
import ../picture/ball_marks { BallMarks }
import ../picture/camera { scale_at, to_picture }
import ../rules/aim { Aim }
import ../rules/hill { Hill }
import ../rules/hills { hills }
import ../rules/samples { crowded_throws, played }
import ../rules/vector { Vector }
import ./helpers {
  balls_of, choose, color_at, desktop, gray, green, ground_color, open_game, plan_of, resize, roll,
  wide_and_narrow, zoom,
}

with test_tabs

test "the ring's red dashes are drawn at the builder's reach" {
  tab = open_game()
  along_ring =
    [0.0, 0.05, 0.1, 0.15, 0.2, 0.25].map(angle => Vector(angle.cos(), angle.sin()) * 17.0)
  expect along_ring.any(offset => {
    ground_color(tab, hills[0], Vector(80.0 - offset.x, 143.0 + offset.y)).g < 80
  })
}

test "a ball is drawn at its size, and its tag is green in the ring" {
  tab = open_game()
  roll(tab, [Aim {}])
  ball = played(hills[0], [Aim {}]).balls[0]
  foot = to_picture(hills[0], ball.position)
  top = foot.y - 1.7 * F64(ball.width) / 20.0 * scale_at(ball.position.y)

  // Behind the ball is its own green track, and a sprig of holly covers part of its top.
  expect [-12.0, 12.0].any(aside => color_at(tab, foot.x + aside, top + 6.0).b > 230)
  expect color_at(tab, foot.x + 18.0, top - 12.0) == green
}

type Mark = dot_in | edge | dot_out

// The marks that are met on a walk out of the ring, which passes through a ball's spot near the
// edge.
fn marks_outward(tab: BrowserTab, hill: Hill, spot: Vector) -> List<Mark> {
  var marks = List<Mark>()
  for tenths in 140..=200 by 2 {
    position = hill.site + (spot - hill.site).with_length(F64(tenths) / 10.0)
    mark = mark_of(ground_color(tab, hill, position)) else continue
    if marks.last() != mark { marks.push(mark) }
  }

  marks
}

fn mark_of(color: TestColor) -> Mark? {
  if color == green { return :dot_in }
  if color == gray { return :dot_out }
  if color.r > color.g + 50 and color.b >= color.g { :edge } else { none }
}

// The 113 cm ball is out by 1.5 cm, and the 136 cm ball is in by 6. Each covers the edge.
test "between throws, each ball's spot shows on its own side of the ring's edge" {
  set_time_limit(180s)
  tab = open_game()
  choose(tab, "Fir Wood")
  roll(tab, crowded_throws)
  expect balls_of(tab) == ["136 base", "79 out", "113 out", "66 head", "74 body"]
  expect plan_of(tab) == "Shape 77%, 276 cm tall"

  spots = played(hills[2], crowded_throws).balls.map(ball => ball.position)
  for device in wide_and_narrow {
    resize(tab, device)
    wait(500ms)
    expect marks_outward(tab, hills[2], spots[2]) == [:edge, :dot_out]
    expect marks_outward(tab, hills[2], spots[0]) == [:dot_in, :edge]
    for spot in spots[3..] { expect ground_color(tab, hills[2], spot) == green }
  }

  tab.click("Roll")
  wait(500ms)
  expect ground_color(tab, hills[2], spots[4]) != green
}

test "on a phone, the tags of close balls are each drawn whole, and a take-back mends the plan" {
  set_time_limit(180s)
  tab = open_game()
  resize(tab, desktop(390, 800))
  choose(tab, "Fir Wood")
  roll(tab, crowded_throws)

  tags = BallMarks(played(hills[2], crowded_throws), none, 10.0 / zoom(tab)).tags
  expect tags.map(tag => tag.words) == ["136", "79", "113", "66", "74"]
  for i, color in [green, gray, gray, green, green] {
    pill = tags[i].pill

    // The tag's own color goes all round its figures, which are white.
    for degrees in 0..360 by 45 {
      angle = F64(degrees).to_radians()
      x = pill.stretch.copysign(angle.cos()) + 0.72 * pill.radius * angle.cos()
      expect color_at(tab, pill.center.x + x, pill.center.y + 0.72 * pill.radius * angle.sin())
        == color
    }

    across = List.filled_by(9, n => pill.center.x + F64(3 * n - 12))
    expect across.any(x => color_at(tab, x, pill.center.y).r > 180)
  }

  tab.click("Take back")
  expect balls_of(tab)[2] == "113 body" and plan_of(tab) == "Shape 90%, 315 cm tall"
  expect tab.name_of(css("canvas")).ends_with("ended at 74 cm, in the ring")
}
