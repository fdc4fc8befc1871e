// The marks that say how wide each ball is, and whether it's in the ring.
import ../rules/game { Game }
import ./guides { draw_pill, ink }
import ./pen { Pen, line }
import ./ring { Dot, dots_of, draw_dots, draw_edge, edge_beside, reach_color }
import ./tags { Pill, Tag, outline_of, spread }

// `tags` has one for each ball, in the order thrown.
pub data BallMarks { tags: List<Tag>, dots: List<Dot> = [] }

pub fn BallMarks.new(game: Game, text_size: F64) -> BallMarks {
  var usual = game.balls.map(ball => Tag("{ball.width}", outline_of(game.hill, ball), text_size))
  if game.is_rolling() { return BallMarks { tags: usual } }

  var dots = List<Dot>()
  for (ball, dot) in dots_of(game, 0.4 * text_size) {
    // A dot shows even when its ball is hidden behind another.
    usual[ball].pin = dot.center
    dots.push(dot)
  }

  BallMarks { tags: spread(usual, kept_clear(game, dots)), dots }
}

// What no tag may hide. A dot means little without the stretch of edge beside it.
fn kept_clear(game: Game, dots: [Dot]) -> List<Pill> {
  dots.map(dot => Pill { center: dot.center, radius: dot.radius })
    + edge_beside(game.hill, dots).map(point => Pill { center: point, radius: 2.0 })
}

// A ball's tag is green once it has stopped within reach. Between throws, this also shows why each
// is in the ring or out of it.
pub fn BallMarks.draw(self, pen: Pen, game: Game) {
  colors = game.offers().map(offer => reach_color(offer.is_within_reach))
  for i, tag in @tags { draw_tie(pen, tag, colors[i]) }
  if not game.is_rolling() and not game.balls.is_empty() { draw_edge(pen, game.hill) }
  for i, tag in @tags {
    draw_pill(pen, tag.words, tag.pill, if game.balls[i].is_moving() { ink } else { colors[i] })
  }

  draw_dots(pen, game.hill, @dots)
}

fn draw_tie(pen: Pen, tag: Tag, color: Str) {
  if not tag.is_tied { return }
  ends = [(tag.pill.center.x, tag.pill.center.y), (tag.pin.x, tag.pin.y)]
  thickness = 0.22 * tag.pill.radius
  line(pen, "white", 1.8 * thickness, ends)
  line(pen, color, thickness, ends)
}
