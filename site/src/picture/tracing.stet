// The trace of a throw that was taken back. It's all thin lines, in a color that nothing else on
// the hill has, with a pale edge that shows on grass.
import browser
import math { tau }
import ../rules/hill { Hill }
import ../rules/trace { Trace }
import ../rules/vector { Vector }
import ./camera { to_picture }
import ./pen { Pen, line }
import ./pill { draw_pill }
import ./snowball { outline_of }
import ./tags { Tag }

pub const violet = "#8e35c9"

// The path lies on the ground, behind whatever stands there.
pub fn draw_trace_path(pen: Pen, hill: Hill, trace: Trace, text_size: F64) {
  draw_thread(pen, trace.path.map(position => to_picture(hill, position)), text_size)
}

// A dashed outline of the ball, with a cross at its spot. A real ball may now lie just there, so
// this is for drawing over them.
pub fn draw_trace_end(pen: Pen, hill: Hill, trace: Trace, text_size: F64) {
  outline = outline_of(hill, trace.ball)
  rim = List.filled_by(49, n => {
    angle = F64(n) * tau / 48.0
    outline.center + Vector(angle.cos(), angle.sin()) * outline.radius
  })

  pen.save()
  pen.set_line_dash([0.4 * text_size, 0.35 * text_size])
  draw_thread(pen, rim, text_size)
  pen.restore()

  spot = to_picture(hill, trace.ball.position)
  (falling, rising) = (Vector(0.25, 0.2) * text_size, Vector(0.25, -0.2) * text_size)
  draw_thread(pen, [spot - falling, spot + falling, spot, spot - rising, spot + rising], text_size)
}

// A real ball's tag is solid, and this one is hollow.
pub fn draw_trace_tag(pen: Pen, tag: Tag) {
  draw_pill(pen, tag.words, tag.pill, violet, is_hollow: true)
}

// Like words, lines keep their size when the picture is small.
fn draw_thread(pen: Pen, points: [Vector], text_size: F64) {
  pairs = points.map(point => (point.x, point.y))
  line(pen, "rgb(255 255 255 / 0.6)", 0.32 * text_size, pairs)
  pen.global_alpha = 0.75
  line(pen, violet, 0.14 * text_size, pairs)
  pen.global_alpha = 1
}
