// The rounded shape that words are written on. Everything is in the picture's units.
import browser
import ../rules/vector { Vector }
import ./camera
import ./pen { Pen, line }

pub const ink = "#27386e"

// A circle that's drawn out by `stretch` to each side. Tags, balls and dots all have this shape.
pub data Pill { center: Vector, radius: F64, stretch: F64 = 0.0 }

// The pill for a line of text that's this long.
fn pill_around(center: Vector, length: F64, text_size: F64) -> Pill {
  Pill { center, radius: 0.75 * text_size, stretch: length / 2.0 - 0.2 * text_size }
}

// This allows for a wide font and measures nothing, so tags go to the same places in every browser.
pub fn room_for(words: Str, center: Vector, text_size: F64) -> Pill {
  pill_around(center, 0.66 * text_size * F64(words.size), text_size)
}

fn Pill.text_size(self) -> F64 { @radius / 0.75 }

// This is negative if they overlap.
pub fn Pill.gap_to(self, other: Pill) -> F64 {
  across = max(0.0, (@center.x - other.center.x).abs() - @stretch - other.stretch)
  Vector(across, @center.y - other.center.y).length() - @radius - other.radius
}

pub fn Pill.is_in_picture(self) -> Bool {
  half = @radius + @stretch
  half <= @center.x <= camera.width - half and @radius <= @center.y <= camera.height - @radius
}

// Draws words on a pill that just fits them.
pub fn draw_label(pen: Pen, words: Str, center: Vector, size: F64, color: Str) {
  set_font(pen, size)
  draw_pill(pen, words, pill_around(center, pen.measure_text(words).width, size), color)
}

pub fn draw_pill(pen: Pen, words: Str, pill: Pill, color: Str, is_hollow: Bool = false) {
  (x, y) = (pill.center.x, pill.center.y)
  ends = [(x - pill.stretch, y), (x + pill.stretch, y)]
  line(pen, color, 2.0 * pill.radius, ends)
  if is_hollow { line(pen, "white", 1.76 * pill.radius, ends) }
  set_font(pen, pill.text_size())
  pen.fill_style = if is_hollow { color } else { "white" }
  pen.fill_text(words, x, y + pill.text_size() * 0.05)
}

fn set_font(pen: Pen, size: F64) {
  pen.font = "600 {size}px system-ui, sans-serif"
  pen.text_align = :center
  pen.text_baseline = :middle
}
