import ./hills { hills }
import ./samples { smooth_hill }

fn rolled_to_rest(take ball: Ball, hill: Hill) -> Ball {
  while ball.is_moving() { ball.roll(hill) }
  ball
}

fn resting(x: F64, y: F64, width: Int) -> Ball {
  Ball { position: Vector(x, y), velocity: Vector {}, width, creeping_ticks: ticks_to_settle }
}

fn heading_down(x: F64, y: F64, width: Int) -> Ball {
  Ball { position: Vector(x, y), velocity: Vector(0.0, 20.0), width }
}

// Where a ball from the middle of the ridge has got to, before the site's hollow draws it back.
fn x_above_meadow(hill: Hill) -> F64 {
  var ball = heading_down(80.0, 3.0, 50)
  while ball.is_moving() and ball.position.y < 100.0 { ball.roll(hill) }
  ball.position.x
}

test "a ball runs down to the meadow, and a wider one stops sooner" {
  small = rolled_to_rest(heading_down(25.0, 100.0, 20), smooth_hill())
  large = rolled_to_rest(heading_down(25.0, 100.0, 120), smooth_hill())
  expect 120.0 < large.position.y < small.position.y
}

test "gathering snow slows a ball, and gathering none doesn't" {
  var ball = heading_down(80.0, 50.0, 50)
  ball.share_momentum(500, 500)
  expect ball.velocity.y == 20.0
  ball.share_momentum(3000, 8000)
  expect ball.velocity.y == 15.0
}

test "a mound and a tree each turn a ball aside" {
  mound = Hill { ..smooth_hill(), mounds: [hill.Patch(76.0, 60.0, 20.0, 3.0)] }
  tree = Hill { ..smooth_hill(), trees: [Vector(83.0, 60.0)] }
  expect x_above_meadow(smooth_hill()) == 80.0
  expect x_above_meadow(mound) > 85.0
  expect x_above_meadow(tree) < 75.0
}

test "every tree on every hill stops a ball that rolls straight at it" {
  wooded = hills[each(0..hills.size)]
  for tree in wooded.trees {
    var ball = heading_down(tree.x, tree.y - 4.1, 40)
    ball.roll(wooded)
    expect ball.velocity.y < 0.0 and ball.position.distance_to(tree).is_near(4.0, 1e-9)
  }
}

test "a ball of any size that's fit to build with strips 95% of its own width" {
  for width in 20..=400 {
    expect (20.0 * resting(80.0, 80.0, width).footprint()).is_near(0.95 * F64(width), 1e-9)
  }
}

test "a ball can't leave the hill" {
  fast = Ball { position: Vector(150.0, 150.0), velocity: Vector(200.0, 200.0), width: 60 }
  end = rolled_to_rest(fast, smooth_hill()).position
  expect end.x <= 157.0 and end.y <= 167.0
}

test "a ball knocks a resting one of its own size along" {
  var thrown = heading_down(80.0, 135.0, 60), waiting = resting(80.0, 140.0, 60)
  collide(edit thrown, edit waiting)
  expect thrown.velocity.y == 7.5 and waiting.velocity.y == 12.5 and waiting.is_moving()
  expect waiting.position.y - thrown.position.y == 6.0
}

test "a tiny ball bounces off a huge one without moving it" {
  var thrown = heading_down(80.0, 134.0, 10), waiting = resting(80.0, 140.0, 120)
  collide(edit thrown, edit waiting)
  expect thrown.velocity.y < 0.0 and waiting == resting(80.0, 140.0, 120)
}
