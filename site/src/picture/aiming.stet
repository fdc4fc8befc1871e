// The marks that help the player to aim: the dots of the ball's path, and a drag's arrow.
import browser
import ../drag { Drag }
import ../rules/hill { Hill }
import ../rules/vector { Vector }
import ./camera { to_picture }
import ./pen { Pen, disc, line, placed, polygon }
import ./pill { draw_label, ink }

pub const path_blue = "#1877e6"

// Dots mark the start of the ball's path. They're evenly spaced in time, so they spread with speed.
pub fn draw_path(pen: Pen, hill: Hill, path: [Vector]) {
  points = path.map(position => to_picture(hill, position))
  line(pen, "rgb(24 119 230 / 0.16)", 14.0, points.map(point => (point.x, point.y)))
  for tick in 15..path.size by 15 {
    point = points[tick]
    along = F64(tick) / F64(path.size)
    pen.global_alpha = min(1.0, 3.0 * (1.0 - along))
    disc(pen, "white", point.x, point.y, 4.6 + 2.0 * along)
    disc(pen, path_blue, point.x, point.y, 2.8 + 2.0 * along)
  }

  pen.global_alpha = 1
}

pub fn draw_drag(pen: Pen, drag: Drag, text_size: F64) {
  if not drag.is_throw() { return }
  draw_arrow(pen, drag.from, drag.to)
  draw_label(
    pen,
    "Push {drag.aim().push}%",
    drag.to + Vector((text_size * 4.5).copysign(camera.width / 2.0 - drag.to.x), -10.0),
    text_size,
    ink,
  )
}

fn draw_arrow(pen: Pen, from: Vector, to: Vector) {
  line(pen, "rgb(240 130 40 / 0.55)", 5.0, [(from.x, from.y), (to.x, to.y)])
  placed(pen, to, 12.0, () => {
    pen.rotate((to.y - from.y).atan2(to.x - from.x))
    polygon(pen, "#f08228", [(0.8, 0.0), (-0.8, -0.9), (-0.4, 0.0), (-0.8, 0.9)])
  })
}
