// The few shapes that everything else is drawn from.
import browser
import math
import ../rules/vector { Vector }

pub type Pen = CanvasRenderingContext2D

// A pen for a canvas of its own, which isn't on the page.
pub fn new_layer(width: F64, height: F64) -> Pen {
  canvas = document.create_element("canvas")
  canvas.width = width
  canvas.height = height
  canvas.get_context("2d") else panic("a new canvas has a 2D context")
}

// Draws with the origin moved to `point`.
pub fn placed(pen: Pen, point: Vector, scale: F64, draw: fn()) {
  pen.save()
  pen.translate(point.x, point.y)
  pen.scale(scale, scale)
  draw()
  pen.restore()
}

pub fn oval(pen: Pen, color: Str, x: F64, y: F64, across: F64, down: F64, tilt: F64 = 0.0) {
  pen.fill_style = color
  pen.begin_path()
  pen.ellipse(x, y, across, down, tilt, 0, math.tau)
  pen.fill()
}

pub fn disc(pen: Pen, color: Str, x: F64, y: F64, radius: F64) {
  oval(pen, color, x, y, radius, radius)
}

pub fn polygon(pen: Pen, color: Str, points: [(F64, F64)]) {
  pen.fill_style = color
  follow(pen, points)
  pen.fill()
}

pub fn line(pen: Pen, color: Str, thickness: F64, points: [(F64, F64)]) {
  pen.stroke_style = color
  pen.line_width = thickness
  pen.line_cap = :round
  pen.line_join = :round
  follow(pen, points)
  pen.stroke()
}

pub fn follow(pen: Pen, points: [(F64, F64)]) {
  pen.begin_path()
  for (x, y) in points { pen.line_to(x, y) }
}

// A number from 0 to 1 that looks random, but is always the same for the same `n`.
pub fn scatter(n: Int) -> F64 { ((F64(n) * 12.9898 + 1.0).sin() * 43758.5453).floor_mod(1.0) }
