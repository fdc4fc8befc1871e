// The two children. Each stands on the origin, and is measured in cells.
import ./pen { Pen, disc, line, oval, polygon }

pub table Child | coat: Str | knit: Str | skin: Str {
  thrower       | "#e0503c" | "#ffc83d" | "#f3c6a0"
  builder       | "#25849b" | "#f08aa8" | "#a96f48"
}

// `cheer` raises the arms, from 0 at the sides to 1 overhead.
pub fn draw_child(pen: Pen, child: Child, cheer: F64, is_glum: Bool = false) {
  oval(pen, "rgb(40 55 120 / 0.22)", 1.0, 0.2, 3.4, 0.8)
  for side in [-1.0, 1.0] {
    line(pen, "#36395a", 1.2, [(side * 0.9, -0.7), (side * 0.8, -3.5)])
    oval(pen, "#4b3326", side * 1.1, -0.3, 0.95, 0.55)
    swing = 0.45 + 2.1 * cheer
    hand = (side * (1.3 + 3.1 * swing.sin()), -7.0 + 3.1 * swing.cos())
    line(pen, child.coat, 1.25, [(side * 1.3, -7.0), hand])
    disc(pen, child.knit, hand.0, hand.1, 0.78)
  }

  polygon(pen, child.coat, [(-1.5, -7.8), (1.5, -7.8), (2.3, -3.0), (-2.3, -3.0)])
  line(pen, "#fff6e8", 0.6, [(-2.1, -3.0), (2.1, -3.0)])
  for y in [-6.2, -4.8] { disc(pen, "#fff6e8", 0.0, y, 0.22) }
  line(pen, child.knit, 0.9, [(-1.2, -7.7), (1.2, -7.7)])
  draw_head(pen, child, is_glum)
}

fn draw_head(pen: Pen, child: Child, is_glum: Bool) {
  disc(pen, child.knit, 0.0, -10.5, 1.8)
  oval(pen, child.skin, 0.0, -9.4, 1.75, 1.55)
  line(pen, "#fff6e8", 0.75, [(-1.6, -10.6), (1.6, -10.6)])
  disc(pen, "#fff6e8", 0.0, -12.6, 0.7)
  for side in [-1.0, 1.0] {
    disc(pen, "#2a2233", side * 0.62, -9.5, 0.19)
    disc(pen, "rgb(235 90 90 / 0.4)", side * 1.1, -8.95, 0.35)
  }

  line(pen, "#5a2a2a", 0.13, [
    (-0.35, -8.75),
    (0.0, if is_glum { -8.9 } else { -8.58 }),
    (0.35, -8.75),
  ])
}
