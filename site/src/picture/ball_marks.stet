// The marks that say how wide each ball is, and whether it's in the ring.
import ../rules/game { Game }
import ../rules/trace { Trace }
import ./camera { to_picture }
import ./pen { Pen, line }
import ./pill { Pill, draw_pill, ink, room_for }
import ./ring { Dot, dots_of, draw_dots, draw_edge, edge_beside, reach_color }
import ./signs { signs_of }
import ./snowball { outline_of }
import ./tags { Tag, place, spread }
import ./tracing { draw_trace_tag, violet }

// `tags` has one for each ball, in the order thrown.
pub data BallMarks { tags: List<Tag>, dots: List<Dot> = [], trace_tag: Tag? = none }

pub fn BallMarks.new(game: Game, trace: Trace?, text_size: F64) -> BallMarks {
  var usual = game.balls.map(ball => Tag("{ball.width}", outline_of(game.hill, ball), text_size))
  if game.is_rolling() { return BallMarks { tags: usual } }

  var dots = List<Dot>()
  for (ball, dot) in dots_of(game, 0.4 * text_size) {
    // A dot shows even when its ball is hidden behind another.
    usual[ball].pin = dot.center
    dots.push(dot)
  }

  marks = kept_clear(game, dots, text_size)
  placed = spread(usual, marks)
  trace_tag = trace.map(shown => tag_trace(game, shown, placed, marks, text_size))
  BallMarks { tags: placed, dots, trace_tag }
}

// A trace's tag makes way for the real ones, so that it never moves them, and for its own path.
fn tag_trace(game: Game, trace: Trace, real: [Tag], marks: [Pill], text_size: F64) -> Tag {
  side = if trace.is_within_reach { "in" } else { "out" }
  outline = outline_of(game.hill, trace.ball)
  usual = Tag("{trace.ball.width} {side}", outline, text_size)
  var path = List<Pill>()
  for tick in 0..trace.path.size by 5 {
    path.push(Pill { center: to_picture(game.hill, trace.path[tick]), radius: 2.0 })
  }

  tag = place(usual, real, real.map(other => other.ball), marks + path)

  // There's nothing inside the outline, so a line stops at its rim.
  Tag {
    ..tag,
    pin: outline.center + (tag.pill.center - outline.center).with_length(outline.radius),
  }
}

// What no tag may hide. A dot means little without the stretch of edge beside it.
fn kept_clear(game: Game, dots: [Dot], text_size: F64) -> List<Pill> {
  if game.balls.is_empty() {
    signs = signs_of(game.hill)
    return signs.map(((words, spot)) => room_for(words, to_picture(game.hill, spot), text_size))
  }

  dots.map(dot => Pill { center: dot.center, radius: dot.radius })
    + edge_beside(game.hill, dots).map(point => Pill { center: point, radius: 2.0 })
}

// A ball's tag is green once it has stopped within reach. Between throws, this also shows why each
// is in the ring or out of it.
pub fn BallMarks.draw(self, pen: Pen, game: Game) {
  colors = game.offers().map(offer => reach_color(offer.is_within_reach))
  for i, tag in @tags { draw_tie(pen, tag, colors[i]) }
  if @trace_tag is some(tag) { draw_tie(pen, tag, violet) }
  if not game.is_rolling() and not game.balls.is_empty() { draw_edge(pen, game.hill) }
  for i, tag in @tags {
    draw_pill(pen, tag.words, tag.pill, if game.balls[i].is_moving() { ink } else { colors[i] })
  }

  if @trace_tag is some(tag) { draw_trace_tag(pen, tag) }
  draw_dots(pen, game.hill, @dots)
}

fn draw_tie(pen: Pen, tag: Tag, color: Str) {
  if not tag.is_tied { return }
  ends = [(tag.pill.center.x, tag.pill.center.y), (tag.pin.x, tag.pin.y)]
  thickness = 0.22 * tag.pill.radius
  line(pen, "white", 1.8 * thickness, ends)
  line(pen, color, thickness, ends)
}
