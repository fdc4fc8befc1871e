// Draws the snowman as it's put together: first the three balls, and then each trimming in turn.
import browser
import ../rules/snowman { Snowman }
import ../rules/trimmings { Part, Side, Trimming }
import ../rules/vector { Vector }
import ./pen { Pen, disc, line, oval, placed, scatter }
import ./pose { Pose, arrange, sign_of }
import ./snowball { draw_sphere }
import ./things { draw_find, draw_loose, draw_twig, draw_wool }

const seconds_per_ball = 0.45
const seconds_to_stack = 3.0 * seconds_per_ball
const seconds_to_trim = 1.2
pub const seconds_to_build = seconds_to_stack + seconds_to_trim

const hollow = "#8393c2"

// `age` is the seconds since the building began.
pub fn draw_snowman(pen: Pen, snowman: Snowman, age: F64) {
  pose = Pose(snowman)
  for i, part in Part.all {
    fallen = (age / seconds_per_ball - F64(i)).clamp(0.0, 1.0)
    circle = pose.circle(part)
    center = circle.center - Vector(0.0, 1000.0 * (1.0 - fallen * fallen))
    placed(pen, center, circle.radius, () => draw_tier(pen, i, is_resting: fallen == 1.0))
  }

  if age < seconds_to_stack { return }
  draw_bare_face(pen, pose)
  trimmings = arrange(snowman)
  for i, (trimming, point) in trimmings {
    if age < seconds_to_stack + seconds_to_trim * F64(i) / F64(trimmings.size) { break }
    draw_trimming(pen, pose, trimming, point, age)
  }
}

fn draw_tier(pen: Pen, level: Int, is_resting: Bool = true) {
  if is_resting and level > 0 { oval(pen, "rgb(70 85 150 / 0.25)", 0.04, 0.9, 0.56, 0.18) }
  draw_sphere(pen, F64(level) * 2.0, edge: 0.008)
  for n in 0..46 {
    (angle, distance) = (F64(n) * 2.4, 0.9 * scatter(n + level * 50).sqrt())
    color = if n % 3 == 0 { "rgb(255 255 255 / 0.45)" } else { "rgb(140 160 215 / 0.14)" }
    oval(
      pen,
      color,
      distance * angle.cos(),
      distance * angle.sin(),
      0.018,
      0.03 + 0.04 * scatter(n),
      tilt: angle,
    )
  }
}

// A finger can poke eyes and a smile, so even a snowman that collected nothing has a face.
fn draw_bare_face(pen: Pen, pose: Pose) {
  for side in Side.all {
    eye = pose.point_of(:eye(side))
    disc(pen, hollow, eye.x, eye.y, 0.08 * pose.head.radius)
  }

  placed(
    pen,
    pose.head.center,
    pose.head.radius,
    () => line(pen, hollow, 0.06, sag(0.36, 0.5, 0.16)),
  )
}

// A curve that hangs lowest at (0, `bottom`), and rises toward each end.
fn sag(half_width: F64, bottom: F64, rise: F64) -> List<(F64, F64)> {
  List.filled_by(13, n => {
    along = F64(n - 6) / 6.0
    (half_width * along, bottom - rise * along * along)
  })
}

fn draw_trimming(pen: Pen, pose: Pose, trimming: Trimming, point: Vector, age: F64) {
  (find, head) = (trimming.find, pose.head.radius)
  match trimming.spot {
    :crown => placed(pen, point, head * 0.98, () => {
      pen.rotate(-0.1)
      draw_find(pen, find)
    })
    :neck => placed(pen, point, head, () => draw_worn_scarf(pen, age))
    :nose => placed(pen, point, head * 0.42, () => draw_find(pen, find))
    :eye(_) | :button(_) => draw_loose(pen, find, point, head * 0.21)
    :arm(side) => placed(pen, point, pose.body.radius * 0.37, () => {
      pen.scale(sign_of(side), 1)
      pen.rotate(-0.5)
      draw_twig(pen, 0.17)
    })
    :stuck(part) =>
      draw_loose(pen, find, point, min(8.0 * pose.scale, 0.16 * pose.circle(part).radius))
  }
}

// The loose end flies out in the warm wind.
fn draw_worn_scarf(pen: Pen, age: F64) {
  tail = List.filled_by(12, n => {
    along = F64(n) / 11.0
    (0.7 + 1.6 * along, -0.15 - along * (0.35 + 0.16 * (along * 6.0 - age * 4.0).sin()))
  })

  draw_wool(pen, 0.3, tail)
  draw_wool(pen, 0.34, sag(0.76, 0.0, 0.2))
}
