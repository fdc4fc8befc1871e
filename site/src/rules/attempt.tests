import ./hills { hills }
import ./samples { played, three_star_throws }

fn attempted(aims: [Aim]) -> Attempt { Attempt.replayed(hills[0], aims) }

test "the plan takes a better ball when one arrives" {
  expect attempted(three_star_throws).planned?.head.ball == 2
  expect attempted(three_star_throws + [Aim(50, 0, 100)]).planned?.head.ball == 3
}

test "the plan holds still during a throw, and goes if its base or head was knocked out" {
  var attempt = attempted(three_star_throws)
  attempt.throw(each(Aim(20, 10, 100), Aim(70, -10, 80)))
  while attempt.game.is_rolling() {
    expect attempt.planned?.height() == 316
    attempt.tick()
  }

  expect attempt.planned is none
}

test "an attempt plays out just as its game would, to the last throw" {
  aims = three_star_throws + List.filled(5, Aim(50, 0, 100))
  game = attempted(aims).game
  expect game.balls.size == 8 and game == played(hills[0], aims)
}

test "taking back a throw brings back the snow, the knocked ball and the plan" {
  var attempt = attempted(three_star_throws)
  attempt.throw(Aim(70, -10, 80))
  for _ in 0..each(0, 200, 3000) { attempt.tick() }
  attempt.take_back()
  expect attempt.game == played(hills[0], three_star_throws) and attempt.aims == three_star_throws
  expect attempt.planned?.height() == 316
}
