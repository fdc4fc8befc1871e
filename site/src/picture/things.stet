// The things that a ball can pick up. Each is drawn around the origin, about two units across.
import browser
import math { tau }
import ../rules/finds { Find, keepsakes }
import ../rules/vector { Vector }
import ./pen { Pen, disc, line, oval, placed, polygon, scatter }

// The builder's panel draws its own carrot, scarf and hat in these colors too.
pub const carrot_orange = "#f57c1c"
pub const wool = "#d8353f"
pub const stripe = "#fff1d6"
pub const hat_black = "#1f2130"
pub const hat_band = "#3fa58c"

const bark = "#68452c"
const leaf_colors: List<Text> = ["#c9642a", "#dc9a2e", "#a9482c", "#b8843a"]

// Draws a find at an angle of its own, as if it had just been dropped.
pub fn draw_loose(pen: Pen, find: Find, point: Vector, size: F64) {
  placed(pen, point, size, () => {
    pen.rotate(if keepsakes.has(find.kind) { -0.25 } else { scatter(find.look) * tau })
    draw_find(pen, find)
  })
}

pub fn draw_find(pen: Pen, find: Find) {
  match find.kind {
    :hat => draw_hat(pen)
    :scarf => draw_wool(pen, 0.5, [
      (-1.3, 0.35), (-0.75, -0.1), (-0.3, -0.2), (0.2, 0.2), (0.7, 0.25), (1.3, -0.15),
    ])
    :carrot => draw_carrot(pen)
    :coal => draw_coal(pen)
    :twig => draw_twig(pen, 0.2)
    :cone => draw_cone(pen)
    :holly => draw_holly(pen)
    :leaf => draw_leaf(pen, leaf_colors[find.look % leaf_colors.size])
  }
}

fn draw_hat(pen: Pen) {
  oval(pen, hat_black, 0.0, 0.55, 1.05, 0.22)
  polygon(pen, "#2d3044", [(-0.58, 0.55), (-0.68, -0.7), (0.68, -0.7), (0.58, 0.55)])
  oval(pen, "#414560", 0.0, -0.7, 0.68, 0.13)
  polygon(pen, hat_band, [(-0.585, 0.5), (-0.61, 0.22), (0.61, 0.22), (0.585, 0.5)])
}

// A length of striped scarf.
pub fn draw_wool(pen: Pen, thickness: F64, points: [(F64, F64)]) {
  line(pen, wool, thickness, points)
  pen.line_cap = :butt
  pen.stroke_style = stripe
  pen.set_line_dash([thickness * 0.25, thickness * 0.8])
  pen.stroke()
  pen.set_line_dash(List<F64>())
}

fn draw_carrot(pen: Pen) {
  oval(pen, carrot_orange, -0.9, 0.0, 0.24, 0.3)
  polygon(pen, carrot_orange, [(-0.9, -0.3), (0.1, -0.2), (1.25, 0.04), (0.1, 0.23), (-0.9, 0.3)])
  for x in [-0.55, -0.15, 0.3] {
    line(pen, "#c95a10", 0.06, [(x, 0.18 - x * 0.1), (x + 0.04, 0.06)])
  }
}

fn draw_coal(pen: Pen) {
  polygon(pen, "#23242e", [
    (-0.6, 0.1), (-0.4, -0.45), (0.2, -0.58), (0.62, -0.1), (0.4, 0.5), (-0.25, 0.55),
  ])
  polygon(pen, "#686c84", [(-0.36, -0.18), (-0.26, -0.4), (0.08, -0.44)])
}

pub fn draw_twig(pen: Pen, thickness: F64) {
  line(pen, bark, thickness, [(-1.6, 0.0), (-0.2, 0.12), (0.8, -0.08), (1.6, -0.1)])
  line(pen, bark, thickness * 0.7, [(1.25, -0.6), (0.8, -0.08), (1.35, 0.35)])
}

fn draw_cone(pen: Pen) {
  oval(pen, "#6b4226", 0.0, 0.0, 0.85, 0.55)
  for x in [-0.5, -0.15, 0.2] {
    line(pen, "#b58552", 0.13, [(x, -0.36), (x + 0.3, 0.0), (x, 0.36)])
  }
}

fn draw_holly(pen: Pen) {
  oval(pen, "#1f6b45", -0.55, 0.1, 0.6, 0.28, tilt: -0.4)
  oval(pen, "#2c8555", 0.55, 0.1, 0.6, 0.28, tilt: 0.4)
  for (x, y) in [(-0.22, -0.15), (0.22, -0.15), (0.0, -0.48)] { disc(pen, "#e0243a", x, y, 0.25) }
}

fn draw_leaf(pen: Pen, color: Str) {
  pen.fill_style = color
  pen.begin_path()
  pen.move_to(-0.8, 0)
  pen.quadratic_curve_to(-0.2, -1.0, 1.0, 0)
  pen.quadratic_curve_to(-0.2, 1.0, -0.8, 0)
  pen.fill()
  line(pen, "rgb(90 45 15 / 0.55)", 0.09, [(-1.1, 0.0), (0.6, 0.0)])
}
