import ../rules/aim { Aim }
import ../rules/attempt { Attempt }
import ../rules/hills { hills }
import ../rules/samples {
  HillNumber, crowded_throws, played, three_star_throws, tied_throws, wasted_throw, within_means,
}
import ../rules/vector { Vector }

// The size of words on a desktop, on a phone, and on a phone that's only 320 pixels wide.
const text_sizes: List<F64> = [15.0, 26.7, 32.9]

fn covers(pill: Pill, point: Vector, margin: F64 = 0.0) -> Bool {
  x = point.x.clamp(pill.center.x - pill.stretch, pill.center.x + pill.stretch)
  point.distance_to(Vector(x, pill.center.y)) < pill.radius + margin
}

fn rim_of(pill: Pill) -> List<Vector> {
  List.filled_by(36, n => {
    angle = F64(10 * n + 5).to_radians()
    pill.center
      + Vector(angle.cos(), angle.sin()) * pill.radius
      + Vector(pill.stretch.copysign(angle.cos()), 0.0)
  })
}

fn expect_readable(tags: [Tag], dots: [Dot]) {
  for i, tag in tags { expect_one_readable(tag, tags[..i] + tags[i + 1..], dots) }
}

fn expect_one_readable(tag: Tag, others: [Tag], dots: [Dot]) {
  expect not dots.any(dot => covers(tag.pill, dot.center, margin: dot.radius))
  for point in rim_of(tag.pill) {
    expect 0.0 <= point.x <= 1000.0 and 0.0 <= point.y <= 880.0
    for other in others {
      expect not covers(other.pill, point)
      expect tag.is_tied or not covers(other.ball, point)
    }
  }

  // Its line ends on its ball, or at a dot that touches it. With no line, it sits on top of it.
  expect covers(tag.ball, tag.pin, margin: tag.pill.radius)
  top = tag.ball.center - Vector(0.0, tag.ball.radius)
  expect tag.is_tied or (tag.pill.center.x == top.x and covers(tag.pill, top, margin: 5.0))
}

// Throws that are nearly alike leave their balls in a heap.
type Nudge = Int where -8 <= it <= 8

test "between throws, every tag is in the picture, clear of the others and of the dots" (
  number: HillNumber,
  first: Aim,
  nudges: [(Nudge, Nudge); 8],
) {
  set_time_limit(240s)
  var game = Game(hills[number])
  for (place, push) in nudges {
    game.throw(within_means(game, first.nudged(place: place, push: push)))
    while game.is_rolling() { game.tick() }
    for text_size in text_sizes {
      marks = BallMarks(game, none, text_size)
      expect marks.tags.map(tag => tag.words) == game.balls.map(ball => "{ball.width}")
      expect_readable(marks.tags, marks.dots)
    }
  }
}

test "in a crowded ring or corner, no tag's line runs under another tag" {
  (number, aims) = each(
    (2, crowded_throws),
    (1, tied_throws),
    (0, three_star_throws + List.filled(4, Aim(50, 0, 100))),
    (0, List.filled(7, Aim {})),
    (0, List.filled(7, wasted_throw)),
  )
  marks = BallMarks(played(hills[number], aims), none, each(text_sizes))
  expect_readable(marks.tags, marks.dots)
  for i, tag in marks.tags {
    for n in 0..=20 {
      point = tag.pin + (tag.pill.center - tag.pin) * (F64(n) / 20.0)
      expect not (marks.tags[..i] + marks.tags[i + 1..]).any(other => covers(other.pill, point))
    }
  }
}

test "a ball that lies alone has its tag above it, with no line" {
  expect not BallMarks(played(hills[2], crowded_throws), none, each(text_sizes)).tags[1].is_tied
}

test "a trace's tag is clear of the others, the dots and its path, and moves no other" (
  number: HillNumber,
  first: Aim,
  nudges: [(Nudge, Nudge); 8],
) {
  set_time_limit(240s)
  var attempt = Attempt(hills[number])
  for (place, push) in nudges {
    attempt.throw(within_means(attempt.game, first.nudged(place: place, push: push)))
    while attempt.game.is_rolling() { attempt.tick() }
  }

  _ = attempt.take_back()
  for text_size in text_sizes {
    marks = BallMarks(attempt.game, attempt.trace, text_size)
    expect marks.tags == BallMarks(attempt.game, none, text_size).tags
    tag = marks.trace_tag else panic("a throw that has ended leaves a trace")
    expect_one_readable(tag, marks.tags, marks.dots)
    expect attempt.trace?.path.any(spot => covers(tag.pill, to_picture(hills[number], spot)))
      == false
  }
}

test "on the untouched hill, a trace's tag keeps off the signs" (number: HillNumber, aim: Aim) {
  set_time_limit(120s)
  hill = hills[number]
  trace = Trace(Game(hill), aim, played(hill, [aim]))
  tag = BallMarks(Game(hill), trace, 26.7).trace_tag else panic("a trace has a tag")
  for (words, spot) in signs_of(hill) {
    sign = room_for(words, to_picture(hill, spot), 26.7)
    expect not rim_of(tag.pill).any(point => covers(sign, point))
  }
}
