// The builder's ring, and the dots that show which side of its edge each ball rests on.
import browser
import math { tau }
import ../rules/game { Game }
import ../rules/hill { Hill, reach }
import ../rules/vector { Vector }
import ./camera { to_picture }
import ./pen { Pen, disc, follow, line }

const red = "#d8353f"
const dash_thickness = 3.5

// The colors of a ball's dot and tag.
pub table reach_color(is_within_reach: Bool) -> Str {
  true  => "#17794f"
  false => "#687088"
}

// The ring as it lies on the ground.
pub fn draw_ring(pen: Pen, hill: Hill) {
  points = edge_of(hill)
  pen.fill_style = "rgb(255 255 255 / 0.16)"
  follow(pen, points)
  pen.fill()
  line(pen, "rgb(255 255 255 / 0.8)", 6.0, points)
  draw_dashes(pen, points)
}

// The edge again, for drawing over whatever hides it. A thread joins the dashes, since a dot may
// lie beside a gap.
pub fn draw_edge(pen: Pen, hill: Hill) {
  points = edge_of(hill)
  line(pen, red, 1.4, points)
  draw_dashes(pen, points)
}

fn edge_of(hill: Hill) -> List<(F64, F64)> {
  List.filled_by(61, n => {
    angle = F64(n) * tau / 60.0
    point = to_picture(hill, hill.site + Vector(angle.cos(), angle.sin()) * reach)
    (point.x, point.y)
  })
}

fn draw_dashes(pen: Pen, points: [(F64, F64)]) {
  pen.save()
  pen.set_line_dash([9.0, 10.0])
  line(pen, red, dash_thickness, points)
  pen.restore()
}

// The mark of where a ball rests on the ground, in the picture's units.
pub data Dot { center: Vector, radius: F64, is_within_reach: Bool }

// The edge is beside a dot where it's this near to its center.
fn Dot.surroundings(self) -> F64 { 2.0 * @radius }

// A dot for each ball near the ring, with that ball's position in the order thrown.
pub fn dots_of(game: Game, radius: F64) -> List<(Int, Dot)> {
  var dots = List<(Int, Dot)>()
  for i, offer in game.offers() {
    ball = game.balls[i]
    if ball.position.distance_to(game.hill.site) > 2.0 * reach + ball.radius() { continue }
    dots.push((i, dot_at(game.hill, ball.position, offer.is_within_reach, radius)))
  }

  dots
}

// A ball can be in or out by less than a pixel. So a dot that would lie across the ring's edge is
// moved just clear of it, to the ball's side.
fn dot_at(hill: Hill, position: Vector, is_within_reach: Bool, radius: F64) -> Dot {
  spoke = (position - hill.site).with_length(reach)
  edge = to_picture(hill, hill.site + spoke)
  along = to_picture(hill, hill.site + spoke + Vector(-spoke.y, spoke.x) * 0.01) - edge
  away = Vector(along.y, -along.x).with_length(if is_within_reach { -1.0 } else { 1.0 })

  spot = to_picture(hill, position)
  overlap = radius + dash_thickness / 2.0 - (spot - edge).dot(away)
  Dot { center: spot + away * max(0.0, overlap), radius, is_within_reach }
}

// Points along those stretches of the edge that have a dot beside them.
pub fn edge_beside(hill: Hill, dots: [Dot]) -> List<Vector> {
  points = edge_of(hill).map(((x, y)) => Vector(x, y))
  points.filter(point => dots.any(dot => dot.center.distance_to(point) <= dot.surroundings()))
}

// The stretch of edge beside each dot is gone over again, since its thread is faint on a phone.
pub fn draw_dots(pen: Pen, hill: Hill, dots: [Dot]) {
  if dots.is_empty() { return }
  pen.save()
  pen.begin_path()
  for dot in dots {
    pen.move_to(dot.center.x, dot.center.y)
    pen.arc(dot.center.x, dot.center.y, dot.surroundings(), 0, tau)
  }

  pen.clip()
  draw_edge(pen, hill)
  pen.restore()

  for dot in dots {
    disc(pen, "white", dot.center.x, dot.center.y, dot.radius)
    disc(pen, reach_color(dot.is_within_reach), dot.center.x, dot.center.y, 0.75 * dot.radius)
  }
}
