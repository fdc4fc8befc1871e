// The marks that help the player to aim.
import browser
import ../drag { Drag }
import ../rules/hill { Hill, Patch }
import ../rules/vector { Vector }
import ./camera { scale_at, to_picture }
import ./pen { Pen, disc, line, placed, polygon }
import ./tags { Pill, pill_around }

pub const ink = "#27386e"
pub const path_blue = "#1877e6"

// Dots mark the start of the ball's path. They're evenly spaced in time, so they spread with speed.
pub fn draw_path(pen: Pen, hill: Hill, path: [Vector]) {
  points = path.map(position => to_picture(hill, position))
  line(pen, "rgb(24 119 230 / 0.16)", 14.0, points.map(point => (point.x, point.y)))
  for tick in 15..path.size by 15 {
    point = points[tick]
    along = F64(tick) / F64(path.size)
    pen.global_alpha = min(1.0, 3.0 * (1.0 - along))
    disc(pen, "white", point.x, point.y, 4.6 + 2.0 * along)
    disc(pen, path_blue, point.x, point.y, 2.8 + 2.0 * along)
  }

  pen.global_alpha = 1
}

pub fn draw_drag(pen: Pen, drag: Drag, text_size: F64) {
  if not drag.is_throw() { return }
  draw_arrow(pen, drag.from, drag.to)
  draw_tag(
    pen,
    "Push {drag.aim().push}%",
    drag.to + Vector((text_size * 4.5).copysign(camera.width / 2.0 - drag.to.x), -10.0),
    text_size,
    ink,
  )
}

fn draw_arrow(pen: Pen, from: Vector, to: Vector) {
  line(pen, "rgb(240 130 40 / 0.55)", 5.0, [(from.x, from.y), (to.x, to.y)])
  placed(pen, to, 12.0, () => {
    pen.rotate((to.y - from.y).atan2(to.x - from.x))
    polygon(pen, "#f08228", [(0.8, 0.0), (-0.8, -0.9), (-0.4, 0.0), (-0.8, 0.9)])
  })
}

// Names the parts of the hill, for someone who hasn't thrown yet.
pub fn draw_signs(pen: Pen, hill: Hill, text_size: F64) {
  for (words, position) in signs_of(hill) {
    draw_tag(pen, words, to_picture(hill, position), text_size, "rgb(39 56 110 / 0.68)")
  }
}

pub fn signs_of(hill: Hill) -> List<(Text, Vector)> {
  var signs: List<(Text, Vector)> = [("stop here", hill.site)]
  if hill.drifts.first() is some(drift) {
    signs.push(("deep drift", off_mounds(hill, drift, Vector(0.0, 18.0), Vector(5.0, -5.0))))
  }

  if hill.sun.first() is some(patch) {
    signs.push(("melts in the sun", off_mounds(hill, patch, Vector(0.0, 16.0), Vector(4.0, 36.0))))
  }

  if hill.mounds.first() is some(mound) { signs.push(("mound", mound.center + Vector(0.0, 10.0))) }
  signs
}

// A patch's sign is at the `usual` offset from its center, unless it would hide a mound there.
fn off_mounds(hill: Hill, patch: Patch, usual: Vector, other: Vector) -> Vector {
  is_clear =
    hill.mounds.all(mound => mound.center.distance_to(patch.center + usual) > 1.5 * mound.radius)
  patch.center + if is_clear { usual } else { other }
}

fn draw_tag(pen: Pen, words: Str, center: Vector, size: F64, color: Str) {
  set_font(pen, size)
  draw_pill(pen, words, pill_around(center, pen.measure_text(words).width, size), color)
}

pub fn draw_pill(pen: Pen, words: Str, pill: Pill, color: Str, is_hollow: Bool = false) {
  (x, y) = (pill.center.x, pill.center.y)
  ends = [(x - pill.stretch, y), (x + pill.stretch, y)]
  line(pen, color, 2.0 * pill.radius, ends)
  if is_hollow { line(pen, "white", 1.76 * pill.radius, ends) }
  set_font(pen, pill.text_size())
  pen.fill_style = if is_hollow { color } else { "white" }
  pen.fill_text(words, x, y + pill.text_size() * 0.05)
}

fn set_font(pen: Pen, size: F64) {
  pen.font = "600 {size}px system-ui, sans-serif"
  pen.text_align = :center
  pen.text_baseline = :middle
}
