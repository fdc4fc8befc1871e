// The last scene: the meadow at sunset, with the snowman or the puddle that's there in its place.
import browser
import ../rules/grid
import ../rules/snowman { Snowman }
import ../rules/vector { Vector }
import ./camera
import ./pen { Pen, disc, follow, line, oval, placed, scatter }
import ./people { draw_child }
import ./pose { Pose, foot }
import ./scenery { draw_fir }
import ./sky { draw_sky }
import ./snowman_figure { draw_snowman, seconds_to_build }

const horizon = 560.0

// `age` is the seconds since the scene began.
pub fn draw_portrait(pen: Pen, built: read Snowman?, age: F64) {
  draw_sky(pen, horizon, 1.0, age)
  draw_meadow(pen)
  snowman = built else return draw_puddle(pen, age)

  pose = Pose(snowman)
  radius = pose.base.radius
  draw_old_snow(pen, foot + Vector(0.0, 20.0), radius * 1.5)
  oval(pen, "rgb(50 55 120 / 0.25)", foot.x + radius * 0.35, foot.y + 30.0, radius, radius * 0.17)
  cheer = if age > seconds_to_build { 0.85 + 0.15 * (age * 5.0).sin() } else { 0.2 }
  draw_children(pen, radius + 75.0 * pose.scale, pose.scale, cheer)
  draw_snowman(pen, snowman, age)
}

fn draw_meadow(pen: Pen) {
  draw_slope(pen, "#5f8062", horizon + 10.0, 0.0)
  for n in 0..26 {
    x = F64(n) * 40.0 + 25.0 * scatter(n)
    size = 1.6 + scatter(n + 40) + (x - foot.x).abs() / 260.0
    placed(pen, Vector(x, horizon + 34.0), size, () => draw_fir(pen))
  }

  draw_slope(pen, "#73944f", horizon + 62.0, 2.0)
  draw_slope(pen, "#86a350", horizon + 150.0, 4.5)
  for (x, y) in [(90.0, 660.0), (300.0, 645.0), (720.0, 655.0), (930.0, 690.0), (40.0, 780.0)] {
    draw_old_snow(pen, Vector(x, y), (y - horizon) * 0.5)
  }

  for n in 0..150 {
    nearness = F64(n) / 150.0
    point = Vector(camera.width * scatter(n + 900), horizon + 110.0 + 215.0 * nearness)
    placed(pen, point, 5.0 + 10.0 * nearness, () => draw_shoot(pen, n))
  }
}

fn draw_slope(pen: Pen, color: Str, top: F64, phase: F64) {
  crest = List.filled_by(41, n => (F64(n) * 25.0, top + 14.0 * (F64(n) * 0.17 + phase).sin()))
  pen.fill_style = color
  follow(pen, crest + [(camera.width, camera.height), (0.0, camera.height)])
  pen.fill()
}

fn draw_old_snow(pen: Pen, center: Vector, size: F64) {
  placed(pen, center, size, () => {
    for (color, drop) in [("#b4bde2", 0.025), ("#f3eef6", 0.0)] {
      oval(pen, color, 0.0, drop, 0.9, 0.16)
      oval(pen, color, -0.45, 0.08 + drop, 0.6, 0.1)
      oval(pen, color, 0.5, 0.06 + drop, 0.65, 0.11)
    }
  })
}

// A tuft of grass, and now and then a crocus.
fn draw_shoot(pen: Pen, number: Int) {
  line(pen, "#55793c", 0.14, [(-0.45, -0.7), (0.0, 0.0), (0.05, -1.0), (0.1, 0.0), (0.55, -0.65)])
  if number % 4 != 0 { return }
  color = if number % 8 == 0 { "#b08ae6" } else { "#ffd84d" }
  for tilt in [-0.5, 0.0, 0.5] {
    oval(pen, color, 0.05 + tilt * 0.4, -1.25, 0.17, 0.4, tilt: tilt)
  }

  disc(pen, "#f58a1f", 0.05, -1.3, 0.08)
}

fn draw_children(pen: Pen, apart: F64, scale: F64, cheer: F64) {
  size = scale * grid.centimeters_per_cell * 0.9
  placed(
    pen,
    foot + Vector(-apart, 20.0),
    size,
    () => draw_child(pen, :thrower, cheer, is_glum: cheer == 0.0),
  )
  placed(
    pen,
    foot + Vector(apart, 26.0),
    size,
    () => draw_child(pen, :builder, cheer, is_glum: cheer == 0.0),
  )
}

fn draw_puddle(pen: Pen, age: F64) {
  draw_old_snow(pen, foot, 215.0)
  oval(pen, "#93a3dc", foot.x, foot.y + 2.0, 170.0, 27.0)
  spread = (age * 0.4).floor_mod(1.0)
  oval(
    pen,
    "rgb(255 214 190 / {(0.7 - 0.7 * spread).to_fixed(2)})",
    foot.x,
    foot.y + 2.0,
    160.0 * spread,
    24.0 * spread,
  )
  draw_children(pen, 300.0, 2.3, 0.0)
}
