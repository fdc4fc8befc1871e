// Where a snowman's balls and trimmings go in its portrait, in the picture's units.
import ../rules/snowman { Snowman }
import ../rules/trimmings { Part, Side, Spot, Trimming, trimmings_of }
import ../rules/vector { Vector }

pub const foot = Vector(500.0, 800.0)

pub data Circle { center: Vector, radius: F64 }

// A point that's given in radii from the center.
fn Circle.at(self, x: F64, y: F64) -> Vector { @center + Vector(x, y) * @radius }

// `scale` is how many units there are to a centimeter.
pub data Pose { scale: F64, base: Circle, body: Circle, head: Circle }

pub fn Pose.new(snowman: Snowman) -> Pose {
  scale = min(3.0, 660.0 / F64(snowman.height()))
  base = stacked(Circle { center: foot, radius: 0.0 }, F64(snowman.base.width) * scale)
  body = stacked(base, F64(snowman.body.width) * scale)
  head = stacked(body, F64(snowman.head.width) * scale)
  Pose { scale, base, body, head }
}

// Each ball settles a little way into what's under it.
fn stacked(under: Circle, width: F64) -> Circle {
  Circle { center: under.center - Vector(0.0, under.radius + width * 0.35), radius: width / 2.0 }
}

pub fn Pose.circle(self, part: Part) -> Circle {
  match part {
    :base => @base
    :body => @body
    :head => @head
  }
}

pub fn sign_of(side: Side) -> F64 {
  if side == :left { -1.0 } else { 1.0 }
}

// Every trimming, with the point that it's drawn around.
pub fn arrange(snowman: Snowman) -> List<(Trimming, Vector)> {
  claim identical(result.map(pair => pair.0), trimmings_of(snowman))

  pose = Pose(snowman)
  var placed = List<(Trimming, Vector)>()
  for trimming in trimmings_of(snowman) {
    point = pose.point_of(trimming.spot, taken: placed.map(pair => pair.1))
    placed.push((trimming, point))
  }

  placed
}

pub fn Pose.point_of(self, spot: Spot, taken: [Vector] = []) -> Vector {
  match spot {
    :crown => @head.at(-0.12, -1.32)
    :neck => @head.at(0.0, 0.92)
    :nose => @head.at(0.36, 0.08)
    :eye(side) => @head.at(0.32 * sign_of(side), -0.22)
    :arm(side) => @body.at(1.4 * sign_of(side), -0.45)
    :button(row) => @body.at(0.0, -0.25 + 0.36 * F64(row))
    :stuck(part) => emptiest_point(part, @circle(part), taken)
  }
}

// Places that are spread evenly over a ball, as a sunflower's seeds are.
const places: List<Vector> = List.filled_by(360, n => {
  angle = F64(n) * 2.39996
  Vector(angle.cos(), angle.sin()) * (0.9 * (F64(n) / 360.0).sqrt())
})

fn emptiest_point(part: Part, ball: Circle, taken: [Vector]) -> Vector {
  points = places.filter(place => is_free(part, place)).map(place => ball.at(place.x, place.y))
  points.max_by(point => room_at(point, ball, taken)) else panic("every ball has free places")
}

// The rim counts as a neighbor too, or everything would end up there.
fn room_at(point: Vector, ball: Circle, taken: [Vector]) -> F64 {
  var room = 2.0 * (ball.radius - point.distance_to(ball.center))
  for other in taken { room = min(room, point.distance_to(other)) }
  room
}

// Keeps clear of the ball above, the scarf, the buttons and the face.
fn is_free(part: Part, place: Vector) -> Bool {
  match part {
    :base => place.y > -0.6
    :body => place.y > -0.45 and place.x.abs() > 0.2
    :head =>
      place.y.abs() < 0.55 and place.x.abs() > 0.55 and (place.x < 0.0 or place.y.abs() > 0.25)
  }
}
