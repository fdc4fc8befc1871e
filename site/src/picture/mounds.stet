// The mounds. They're drawn as light and shade that the ground shows through, so that one keeps its
// shape as its snow goes.
import browser
import ../rules/hill { Hill, ramp }
import ../rules/vector { Vector }
import ./camera { row_height, scale_at, to_picture }
import ./pen { Pen, follow, placed, polygon }

// Grass is darker and busier than snow, and so gets light and shade of its own as well.
pub table Surface | light: Str    | shade: Str  | strength: F64 {
  snow            | "255 255 245" | "70 85 170" | 0.32
  grass           | "214 226 120" | "22 48 28"  | 0.38
}

pub fn draw_mounds(pen: Pen, hill: Hill, surface: Surface) {
  for mound in hill.mounds {
    placed(pen, to_picture(hill, mound.center), mound.radius, () => {
      pen.scale(scale_at(mound.center.y), row_height * mound.stretch)
      draw_mound(pen, surface)
    })
  }
}

// A mound with a radius of 1, lit from the upper left.
fn draw_mound(pen: Pen, surface: Surface) {
  polygon(pen, "rgb({surface.shade} / 0.5)", crest(0.85) + crest(0.9).reversed())
  follow(pen, crest(0.85) + [(1.0, 1.0), (-1.0, 1.0)])
  pen.clip()
  draw_glow(pen, surface.light, surface.strength, Vector(-0.25, -0.3), 0.8)

  // The shade curves from the far side around to the foot.
  for (x, y, part) in [
    (0.55, -0.2, 0.7), (0.6, 0.2, 0.8), (0.3, 0.42, 0.65), (-0.1, 0.5, 0.45), (-0.5, 0.45, 0.2),
  ] {
    draw_glow(pen, surface.shade, part * surface.strength, Vector(x, y), 0.45)
  }
}

// The mound's outline against the slope behind it.
fn crest(height: F64) -> List<(F64, F64)> {
  List.filled_by(41, n => {
    x = F64(n - 20) / 20.0
    (x, 0.25 - height * (1.0 - x * x) * ramp(x.abs(), 1.3, 0.6))
  })
}

// A round patch of color that fades away toward its edge.
fn draw_glow(pen: Pen, color: Str, strength: F64, center: Vector, radius: F64) {
  placed(pen, center, radius, () => {
    fade = pen.create_radial_gradient(0, 0, 0, 0, 0, 1)
    for along in [0.0, 0.25, 0.5, 0.75, 1.0] {
      fade.add_color_stop(along, "rgb({color} / {strength * ramp(along, 1.0, 0.0)})")
    }

    pen.fill_style = fade
    pen.fill_rect(-1, -1, 2, 2)
  })
}
