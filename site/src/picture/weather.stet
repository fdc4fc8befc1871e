// The sunlight and the warm wind.
import browser
import math { pi }
import ../rules/hill { Hill, Patch }
import ../rules/vector { Vector }
import ./camera { scale_at, to_picture }
import ./pen { Pen, follow, line, placed, polygon, scatter }
import ./sky { sun_at }

// A beam falls on each sunny patch, and makes it glitter.
pub fn draw_sunbeams(pen: Pen, hill: Hill, warmth: F64, seconds: F64) {
  sun = sun_at(camera.ridge_y, warmth)
  for patch in hill.sun {
    target = to_picture(hill, patch.center)
    along = target - sun
    across = Vector(along.y, -along.x).with_length(patch.radius * scale_at(patch.center.y))
    light = pen.create_linear_gradient(sun.x, sun.y, target.x, target.y)
    light.add_color_stop(0, "rgb(255 246 214 / 0.09)")
    light.add_color_stop(0.7, "rgb(255 246 214 / 0.07)")
    light.add_color_stop(1, "rgb(255 246 214 / 0)")
    pen.fill_style = light
    for spread in [0.3, 0.55, 0.8] {
      (left, right) = (target - across * spread, target + across * spread)
      follow(pen, [(sun.x, sun.y), (left.x, left.y), (right.x, right.y)])
      pen.fill()
    }

    draw_glitter(pen, hill, patch, seconds)
  }
}

fn draw_glitter(pen: Pen, hill: Hill, patch: Patch, seconds: F64) {
  for n in 0..14 {
    offset = Vector(scatter(n) - 0.5, (scatter(n + 30) - 0.5) * patch.stretch) * patch.radius
    size = 6.0 * (seconds * 1.6 + F64(n) * 2.1).sin()
    if size <= 0.0 { continue }
    placed(pen, to_picture(hill, patch.center + offset), size, () => {
      polygon(pen, "white", [(-1.0, 0.0), (0.0, -0.2), (1.0, 0.0), (0.0, 0.2)])
      polygon(pen, "white", [(0.0, -1.0), (0.2, 0.0), (0.0, 1.0), (-0.2, 0.0)])
    })
  }
}

// `crossed` goes from 0 to 1 as the gust sweeps from left to right.
pub fn draw_gust(pen: Pen, crossed: F64) {
  color = "rgb(255 196 120 / {(0.6 * (crossed * pi).sin()).to_fixed(2)})"
  for n in 0..22 {
    (front, height) = (crossed * camera.width + 200.0 * scatter(n) - 40.0, 190.0 + 31.0 * F64(n))
    wisp = List.filled_by(12, step => {
      x = front - 14.0 * F64(step)
      (x, height + 9.0 * (x / 55.0 + F64(n)).sin())
    })

    line(pen, color, 1.5 + 2.0 * scatter(n + 9), wisp)
  }
}
