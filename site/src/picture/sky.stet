// The sky and the mountains. `warmth` goes from 0, before the first throw, to 1 as the wind
// arrives.
import browser
import ../rules/vector { Vector }
import ./camera
import ./color { Color }
import ./pen { Pen, disc, oval, placed, polygon, scatter }

pub fn draw_sky(pen: Pen, horizon: F64, warmth: F64, seconds: F64) {
  haze = Color(222.0, 236.0, 250.0).toward(Color(255.0, 206.0, 150.0), warmth)
  air = pen.create_linear_gradient(0, 0, 0, horizon)
  air.add_color_stop(0, Color(96.0, 152.0, 216.0).toward(Color(92.0, 104.0, 180.0), warmth).css())
  air.add_color_stop(
    0.5,
    Color(170.0, 205.0, 240.0).toward(Color(232.0, 160.0, 168.0), warmth).css(),
  )
  air.add_color_stop(0.9, haze.css())
  pen.fill_style = air
  pen.fill_rect(0, 0, camera.width, horizon + 40.0)

  draw_sun(pen, sun_at(horizon, warmth))
  for cloud in 0..5 { draw_cloud(pen, cloud, horizon, seconds) }
  draw_range(pen, horizon, 135.0, haze.toward(Color(120.0, 136.0, 196.0), 0.5), 3)
  draw_range(pen, horizon, 85.0, haze.toward(Color(88.0, 108.0, 166.0), 0.72), 40)
}

pub fn sun_at(horizon: F64, warmth: F64) -> Vector {
  Vector(130.0 - 40.0 * warmth, horizon * (0.24 + 0.2 * warmth))
}

fn draw_sun(pen: Pen, center: Vector) {
  glow = pen.create_radial_gradient(center.x, center.y, 16, center.x, center.y, 150)
  glow.add_color_stop(0, "rgb(255 244 200 / 0.85)")
  glow.add_color_stop(0.3, "rgb(255 232 180 / 0.3)")
  glow.add_color_stop(1, "rgb(255 226 170 / 0)")
  pen.fill_style = glow
  pen.fill_rect(center.x - 150.0, center.y - 150.0, 300, 300)
  disc(pen, "#fffbe8", center.x, center.y, 22.0)
}

fn draw_cloud(pen: Pen, number: Int, horizon: F64, seconds: F64) {
  size = 0.7 + scatter(number + 7) * 0.7
  x = (F64(number) * 270.0 + seconds * 7.0 * size).floor_mod(camera.width + 300.0) - 150.0
  placed(pen, Vector(x, horizon * (0.1 + 0.3 * scatter(number))), size, () => {
    oval(pen, "rgb(255 255 255 / 0.3)", 0.0, 0.0, 84.0, 8.0)
    oval(pen, "rgb(255 255 255 / 0.3)", 20.0, -7.0, 48.0, 9.0)
  })
}

fn draw_range(pen: Pen, horizon: F64, tallest: F64, rock: Color, seed: Int) {
  white = Color(255.0, 250.0, 248.0)
  for peak in 0..7 {
    foot = Vector(F64(peak) * 165.0 + scatter(seed + peak) * 90.0 - 40.0, horizon)
    placed(pen, foot, tallest * (0.6 + 0.4 * scatter(seed + peak + 20)), () => {
      polygon(pen, rock.css(), [(-2.2, 0.3), (-0.5, -0.66), (0.0, -1.0), (0.45, -0.68), (2.2, 0.3)])
      polygon(pen, rock.toward(white, 0.14).css(), [
        (-2.2, 0.3), (-0.5, -0.66), (0.0, -1.0), (-0.1, -0.5), (0.2, 0.3),
      ])
      polygon(pen, rock.toward(white, 0.65).css(), [
        (-0.5, -0.66), (0.0, -1.0), (0.45, -0.68), (0.2, -0.73), (0.02, -0.6), (-0.16, -0.73),
      ])
    })
  }
}
