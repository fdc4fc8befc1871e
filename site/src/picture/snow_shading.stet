// The color of the snow at each pixel: blue in the shade, warm in the sun, and patchy where it's
// thin.
import ../rules/grid
import ../rules/hill { Hill, ramp }
import ../rules/snow { Units }
import ../rules/vector { Vector }
import ./camera
import ./color { Color }
import ./pen { scatter }

pub const tile_size = 8

const shade = Color(150.0, 172.0, 220.0)
const daylight = Color(244.0, 248.0, 255.0)
const warm_shade = Color(250.0, 212.0, 200.0)
const sunlight = Color(255.0, 252.0, 228.0)

// The woods around the grid are only scenery, and always look this deep in snow.
const depth_in_woods = 5.0

// What's seen at a point of the picture: a position on the hill, and the color of snow there.
pub data Spot { x: F64, y: F64, red: F64, green: F64, blue: F64 }
Spot is vector

pub fn survey(hill: Hill, point: Vector) -> Spot {
  position = camera.to_hill(hill, point)
  facing_sun = hill.rise(position).dot(Vector(0.85, 0.5))
  lit = (0.66 + 2.1 * facing_sun).clamp(0.0, 1.05)
  sunny = ramp(hill.sunshine(position), 0.0, 2.2)
  color = shade.toward(daylight, lit).toward(warm_shade.toward(sunlight, lit), sunny)
  Spot { x: position.x, y: position.y, red: color.red, green: color.green, blue: color.blue }
}

// Paints one tile of a strip that's a tile high. Its corners are the top two and then the bottom
// two.
pub fn paint_tile(edit strip: [u8], tile: Int, corners: [Spot; 4], ground: [Units]) {
  for down in 0..tile_size {
    left = between(corners[0], corners[2], down)
    right = between(corners[1], corners[3], down)
    start = down * (strip.size / tile_size) + tile * tile_size * 4
    for across in 0..tile_size {
      paint_pixel(edit strip, start + across * 4, between(left, right, across), ground)
    }
  }
}

fn between(from: Spot, to: Spot, pixel: Int) -> Spot {
  from + (to - from) * ((F64(pixel) + 0.5) / F64(tile_size))
}

fn paint_pixel(edit strip: [u8], at: Int, spot: Spot, ground: [Units]) {
  lumps = grain_at(spot.x * 0.7, spot.y * 0.7)
  specks = grain_at(spot.x * 2.3 + spot.y * 0.6, spot.y * 1.6)
  (cover, depth) = snow_at(ground, spot.x + lumps - 0.5, spot.y + 0.6 * specks - 0.3)

  // The wind has rippled the drifts, and the snow's broken edge is in shadow.
  drift = ramp(depth, 6.0, 11.0)
  ripple = (
    (spot.y * 0.2 + spot.x * 0.05 + 1.6 * grain_at(spot.x * 0.09, spot.y * 0.07)).floor_mod(1.0)
      - 0.25
  ).abs()
  edge = ramp(cover, 0.95, 0.45)
  light = 5.0 * (specks - 0.5) + drift * (30.0 - 42.0 * ripple * ripple * 2.0) - 60.0 * edge
  strip[at] = byte(spot.red + light)
  strip[at + 1] = byte(spot.green + light * 0.8)
  strip[at + 2] = byte(spot.blue + light * 0.35)

  thickness = ramp(depth + 1.6 * specks + 0.8 * lumps, 0.6, 4.6)
  strip[at + 3] = byte(255.0 * ramp(cover, 0.4, 0.6) * thickness * ramp(spot.y, -3.3, -3.0))
}

fn byte(level: F64) -> u8 { u8(level.to_int_clamped(0, 255)) }

// How much of the ground near a position has snow on it, from 0 to 1, and how deep that snow is.
fn snow_at(ground: [Units], x: F64, y: F64) -> (F64, F64) {
  (left, top) = ((x - 0.5).floor(), (y - 0.5).floor())
  (across, down) = (x - 0.5 - left, y - 0.5 - top)
  (a, b) = (depth_at(ground, left, top), depth_at(ground, left + 1.0, top))
  (c, d) = (depth_at(ground, left, top + 1.0), depth_at(ground, left + 1.0, top + 1.0))
  cover = blend(min(a, 1.0), min(b, 1.0), min(c, 1.0), min(d, 1.0), across, down)
  (cover, blend(a, b, c, d, across, down) / max(cover, 0.01))
}

fn depth_at(ground: [Units], x: F64, y: F64) -> F64 {
  is_on_grid = 0.0 <= x < grid.width and 0.0 <= y < grid.length
  if is_on_grid { F64(ground[grid.cell_at(Vector(x, y))]) } else { depth_in_woods }
}

const grain: List<F64> = List.filled_by(257, n => scatter(n).round_to(2))

// Smooth noise from 0 to 1. It comes from a small table, since every pixel needs it.
fn grain_at(x: F64, y: F64) -> F64 {
  (left, top) = (x.floor(), y.floor())
  column = (left + 1000.0).to_int_clamped(0, 2000)
  row = (top + 1000.0).to_int_clamped(0, 2000)
  (above, below) = (column + row * row, column + (row + 1) * (row + 1))
  (a, b) = (grain[above % grain.size], grain[(above + 1) % grain.size])
  (c, d) = (grain[below % grain.size], grain[(below + 1) % grain.size])
  blend(a, b, c, d, x - left, y - top)
}

// Blends the values at a square's corners, where `a` and `b` are the top two.
fn blend(a: F64, b: F64, c: F64, d: F64, across: F64, down: F64) -> F64 {
  (a + (b - a) * across) * (1.0 - down) + (c + (d - c) * across) * down
}
