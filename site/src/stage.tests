import test_tabs { BrowserTab, TestColor, css, wait }
import ./page_tests/helpers {
  balls_of, choose, color_at, desktop, gray, green, ground_color, open_game, plan_of, resize, roll,
  set_aim, wide_and_narrow, zoom,
}
import ./picture/camera { to_picture }
import ./rules/aim { Aim }
import ./rules/hill { Hill }
import ./rules/hills { hills }
import ./rules/samples { crowded_throws, played }

with test_tabs

type Mark = dot_in | edge | dot_out

// The marks that are met on a walk out of the ring, which passes through a ball's spot near the
// edge.
fn marks_outward(tab: BrowserTab, hill: Hill, spot: Vector) -> List<Mark> {
  var marks = List<Mark>()
  for tenths in 140..=200 by 2 {
    position = hill.site + (spot - hill.site).with_length(F64(tenths) / 10.0)
    mark = mark_of(ground_color(tab, hill, position)) else continue
    if marks.last() != mark { marks.push(mark) }
  }

  marks
}

fn mark_of(color: TestColor) -> Mark? {
  if color == green { return :dot_in }
  if color == gray { return :dot_out }
  if color.r > color.g + 50 and color.b >= color.g { :edge } else { none }
}

// The 113 cm ball is out by 1.5 cm, and the 136 cm ball is in by 6. Each covers the edge.
test "between throws, each ball's spot shows on its own side of the ring's edge" {
  set_time_limit(180s)
  tab = open_game()
  choose(tab, "Fir Wood")
  roll(tab, crowded_throws)
  expect balls_of(tab) == ["136 base", "79 out", "113 out", "66 head", "74 body"]
  expect plan_of(tab) == "Shape 77%, 276 cm tall"

  spots = played(hills[2], crowded_throws).balls.map(ball => ball.position)
  for device in wide_and_narrow {
    resize(tab, device)
    wait(500ms)
    expect marks_outward(tab, hills[2], spots[2]) == [:edge, :dot_out]
    expect marks_outward(tab, hills[2], spots[0]) == [:dot_in, :edge]
    for spot in spots[3..] { expect ground_color(tab, hills[2], spot) == green }
  }

  tab.click("Roll")
  wait(500ms)
  expect ground_color(tab, hills[2], spots[4]) != green
}

test "on a phone, the tags of close balls are each drawn whole, and a take-back mends the plan" {
  set_time_limit(180s)
  tab = open_game()
  resize(tab, desktop(390, 800))
  choose(tab, "Fir Wood")
  roll(tab, crowded_throws)

  tags = BallMarks(played(hills[2], crowded_throws), none, 10.0 / zoom(tab)).tags
  expect tags.map(tag => tag.words) == ["136", "79", "113", "66", "74"]
  for i, color in [green, gray, gray, green, green] {
    pill = tags[i].pill

    // The tag's own color goes all round its figures, which are white.
    for degrees in 0..360 by 45 {
      angle = F64(degrees).to_radians()
      x = pill.stretch.copysign(angle.cos()) + 0.72 * pill.radius * angle.cos()
      expect color_at(tab, pill.center.x + x, pill.center.y + 0.72 * pill.radius * angle.sin())
        == color
    }

    across = List.filled_by(9, n => pill.center.x + F64(3 * n - 12))
    expect across.any(x => color_at(tab, x, pill.center.y).r > 180)
  }

  tab.click("Take back")
  expect balls_of(tab)[2] == "113 body" and plan_of(tab) == "Shape 90%, 315 cm tall"
  expect tab.name_of(css("canvas")).ends_with("ended at 74 cm, in the ring")
}

fn is_aiming_blue(color: TestColor) -> Bool { color.b > color.r + 110 }

test "the ball at the thrower's feet is drawn at its size, inside a blue rim" {
  set_time_limit(120s)
  tab = open_game()
  resize(tab, desktop(1500, 1000), pixel_ratio: 2.0)
  foot = to_picture(hills[0], Aim {}.start())
  for size in [10, 14, 40, 60] {
    tab.type("Size", "{size}")
    wait(500ms)
    radius = F64(size) / 20.0 * camera.scale_at(4.0)
    y = foot.y - 0.7 * radius
    expect color_at(tab, foot.x - 0.5 * radius, y).r > 220
    for side in [-1.0, 1.0] {
      expect is_aiming_blue(color_at(tab, foot.x + side * (radius + 0.6), y))
    }
  }
}

test "the dots follow the size" {
  set_time_limit(120s)
  tab = open_game()
  (small, big) = (Aim(70, 0, 0), Aim(70, 0, 0, 60))
  (small_dot, big_dot) = (dot_of(small), dot_of(big))
  for (aim, shown, gone) in [(small, small_dot, big_dot), (big, big_dot, small_dot)] {
    set_aim(tab, aim)
    wait(500ms)
    expect is_aiming_blue(ground_color(tab, hills[0], shown))
    expect not is_aiming_blue(ground_color(tab, hills[0], gone))
  }
}

// Where a first throw's ball really is at the tick of its thirteenth dot.
fn dot_of(aim: Aim) -> Vector {
  var game = played(hills[0], [])
  game.throw(aim)
  for _ in 0..195 { game.tick() }
  game.balls[0].position
}

test "with too little snow, the ball is faint and has no dots" {
  set_time_limit(120s)
  tab = open_game()
  (short, fistful) = (Aim(10, 13, 93, 60), Aim(10, 13, 93))
  roll(tab, [short])
  path = played(hills[0], [short]).foresee(fistful, 90.0)
  expect ground_color(tab, hills[0], short.start()).r < 200
  for tick in 15..60 {
    expect not is_aiming_blue(ground_color(tab, hills[0], path[tick]))
  }

  set_aim(tab, fistful)
  wait(500ms)
  expect is_aiming_blue(ground_color(tab, hills[0], path[30]))
}

test "a big ball leaves a scraped patch, which goes when it's taken back" {
  set_time_limit(120s)
  tab = open_game()
  beside = [Vector(22.0, 4.0), Vector(34.0, 4.0)]
  for (size, is_bare) in [(10, false), (60, true)] {
    roll(tab, [Aim(10, 13, 93, size)])
    for spot in beside {
      expect (ground_color(tab, hills[0], spot).b < 150) == is_bare
    }

    tab.click("Take back")
    wait(500ms)
    for spot in beside { expect ground_color(tab, hills[0], spot).b > 200 }
  }
}
