// A ball of snow, and the things that turn with it as it rolls.
import browser
import math { tau }
import ../rules/aim { Aim }
import ../rules/ball { Ball }
import ../rules/finds { Find, keepsakes }
import ../rules/hill { Hill }
import ../rules/vector { Vector }
import ./aiming { path_blue }
import ./camera { scale_at, to_picture }
import ./pen { Pen, disc, follow, oval, placed, scatter }
import ./pill { Pill }
import ./things { draw_loose }

// A slightly lumpy sphere with a radius of 1, lit from the upper left.
pub fn draw_sphere(pen: Pen, turned: F64, edge: F64 = 0.03) {
  light = pen.create_radial_gradient(-0.35, -0.42, 0.1, -0.15, -0.2, 1.3)
  light.add_color_stop(0, "#ffffff")
  light.add_color_stop(0.5, "#f2f5fd")
  light.add_color_stop(1, "#9fb0dc")
  pen.fill_style = light
  follow(pen, List.filled_by(64, n => outline_at(F64(n) * tau / 64.0, turned)))
  pen.close_path()
  pen.fill()
  pen.stroke_style = "rgb(96 116 176 / 0.45)"
  pen.line_width = edge
  pen.stroke()
}

fn outline_at(angle: F64, turned: F64) -> (F64, F64) {
  radius = 1.0 + 0.012 * (5.0 * angle + turned).sin() + 0.007 * (11.0 * angle - 2.0 * turned).sin()
  (radius * angle.cos(), radius * angle.sin())
}

// Where a ball's center is drawn, from the spot that it rests on. That's less than a radius up,
// since the ground is seen at a slant and the bottom of the ball hides its spot.
fn center_for(radius: F64) -> Vector { Vector(0.0, -0.7 * radius) }

// Where a ball is in the picture, for the tags and the trace to go by.
pub fn outline_of(hill: Hill, ball: Ball) -> Pill {
  radius = ball.radius() * scale_at(ball.position.y)
  Pill { center: to_picture(hill, ball.position) + center_for(radius), radius }
}

// Draws a ball that rests on the origin, measured in cells. Once it's thrown, a fistful would be
// too small to follow at its true size.
pub fn draw_ball(pen: Pen, ball: Ball, finds: [Find], least_radius: F64 = 0.9) {
  radius = max(ball.radius(), least_radius)
  oval(pen, "rgb(30 45 100 / 0.3)", radius * 0.35, radius * 0.1, radius * 1.1, radius * 0.45)
  placed(pen, center_for(radius), radius, () => {
    draw_sphere(pen, ball.turned)
    for clod in 0..14 {
      point = surface_point(clod, ball.turned) else continue
      oval(pen, "rgb(140 160 210 / 0.25)", point.x, point.y, 0.09, 0.05)
    }

    for n, find in finds {
      // A keepsake always shows, so that the player can see which ball has it.
      if keepsakes.has(find.kind) {
        draw_loose(
          pen,
          find,
          Vector(0.3 * F64(n % 3 - 1), 0.4 * (ball.turned + F64(n)).sin()),
          2.2 / max(radius, 2.5),
        )
      } else if surface_point(find.look, ball.turned) is some(point) {
        draw_loose(pen, find, point, 1.1 / radius)
      }
    }
  })
}

// The ball at the thrower's feet is at its true size, so that every step of Size shows. A rim in
// the color of its dots sets it off from the snow.
pub fn draw_next_ball(pen: Pen, aim: Aim, has_snow: Bool) {
  if not has_snow { pen.global_alpha = 0.3 }
  ball = Ball { position: aim.start(), velocity: Vector {}, width: aim.size }
  center = center_for(ball.radius())
  disc(pen, path_blue, center.x, center.y, ball.radius() + 0.25)
  draw_ball(pen, ball, [], least_radius: 0.0)
}

// Where a mark on the surface has turned to, or none if it's around the back.
fn surface_point(mark: Int, turned: F64) -> Vector? {
  across = 1.6 * scatter(mark + 300) - 0.8
  angle = turned + tau * scatter(mark + 600)
  if angle.cos() < 0.0 { return none }
  Vector(across, angle.sin() * (1.0 - across * across).sqrt()) * 0.92
}
