// What never moves: the grass under the snow, the fence and the woods.
import browser
import random
import ../rules/grid
import ../rules/hill { Hill }
import ../rules/vector { Vector }
import ./camera { scale_at, to_picture }
import ./pen { Pen, disc, line, oval, placed, polygon, scatter }

const greens: List<Text> = ["#55783a", "#86a24c", "#a3ac58", "#486a38", "#8d8447"]
const petals: List<Text> = ["#ffd94a", "#b795ea"]

// Covers the picture from `top` down with grass and a few crocuses.
pub fn draw_grass(pen: Pen, top: F64, blades: Int) {
  pen.fill_style = "#6c8a42"
  pen.fill_rect(0, top, camera.width, camera.height - top)
  var rng = random.new(1)
  for blade in 0..blades {
    (x, nearness) = (rng.float() * camera.width, rng.float())
    y = top + 6.0 + nearness * (camera.height - top)
    tip = (x + rng.float() * 6.0 - 2.0, y - 4.0 - 5.0 * nearness)
    line(pen, greens[blade % greens.size], 1.2 + nearness, [(x, y), tip])
    if blade % 41 == 0 { disc(pen, petals[blade % 2], tip.0, tip.1, 1.2 + nearness) }
  }
}

pub fn draw_woods(pen: Pen, hill: Hill) {
  for n in 0..50 {
    position = Vector(F64(n) * 4.8 - 38.0 + scatter(n) * 3.0, -2.5)
    placed(pen, to_picture(hill, position), 1.1 + scatter(n + 50) * 1.1, () => draw_fir(pen))
  }

  for n in 0..64 {
    y = F64(n) * 2.0 + 2.0
    outward = 8.0 + scatter(n + 100) * (30.0 - y * 0.2)
    x = if n % 2 == 0 { -outward } else { grid.width + outward }
    size = scale_at(y) * (0.6 + scatter(n + 200) * 0.35)
    placed(pen, to_picture(hill, Vector(x, y)), size, () => draw_fir(pen))
  }

  draw_fence(pen, hill, Vector(0.0, 0.0), Vector(0.0, grid.length))
  draw_fence(pen, hill, Vector(grid.width, 0.0), Vector(grid.width, grid.length))
  draw_fence(pen, hill, Vector(0.0, grid.length + 2.0), Vector(grid.width, grid.length + 2.0))
}

fn draw_fence(pen: Pen, hill: Hill, from: Vector, to: Vector) {
  posts = List.filled_by(19, n => from + (to - from) * (F64(n) / 18.0))
  for height in [1.4, 3.0] {
    line(pen, "#9a7b62", 1.8, posts.map(post => above(hill, post, height)))
  }

  for post in posts {
    line(pen, "#6f5442", 0.75 * scale_at(post.y), [above(hill, post, 0.0), above(hill, post, 4.0)])
    (x, y) = above(hill, post, 4.3)
    oval(pen, "white", x, y, 3.0, 1.8)
  }
}

fn above(hill: Hill, position: Vector, height: F64) -> (F64, F64) {
  foot = to_picture(hill, position)
  (foot.x, foot.y - height * scale_at(position.y))
}

// A fir that stands on the origin, measured in cells.
pub fn draw_fir(pen: Pen) {
  oval(pen, "rgb(50 70 140 / 0.17)", 4.0, 0.9, 8.0, 1.9, tilt: 0.12)
  line(pen, "#5b4334", 1.9, [(0.0, -0.4), (0.0, -5.0)])
  for bough in 0..4 {
    placed(pen, Vector(0.0, -3.0 - 4.2 * F64(bough)), 7.0 - 1.3 * F64(bough), () => {
      polygon(pen, "#2f6558", [(-1.0, 0.0), (0.0, -1.35), (1.0, 0.0), (0.0, 0.14)])
      polygon(pen, "#224b49", [(0.1, 0.13), (0.0, -1.35), (1.0, 0.0)])
      polygon(pen, "#eef4ff", [
        (-0.8, -0.27), (0.0, -1.37), (0.62, -0.5), (0.25, -0.38), (-0.05, -0.5), (-0.3, -0.27),
        (-0.5, -0.4),
      ])
    })
  }
}
