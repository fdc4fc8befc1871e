import ./aim { Aim }
import ./hills { hills }
import ./samples { played, smooth_hill, snowman_with }

test "three throws down one track don't make a snowman" {
  expect build(played(smooth_hill(), [Aim {}, Aim {}, Aim {}])) is none
}

test "the star for dress takes all three keepsakes" {
  expect snowman_with([:hat], [:carrot], [:leaf]).stars() == 2
  expect snowman_with([:hat], [:leaf], [:scarf]).stars() == 2
  expect snowman_with([:leaf], [:carrot], [:scarf]).stars() == 2
  expect snowman_with([:hat], [:carrot], [:scarf]).stars() == 3
}

test "the star for shape takes 90%" {
  ideal = snowman_with([], [], [])
  fine = Snowman(ideal.base, ideal.body, Tier { ..ideal.head, width: 72 })
  fair = Snowman(ideal.base, ideal.body, Tier { ..ideal.head, width: 73 })
  expect fine.shape() == 90 and fine.height() == 282 and fine.stars() == 2
  expect fair.shape() == 89 and fair.stars() == 1
}

// Under a 133 cm base, a body of 88 is 11.75 cm off, and one of 112 is 12.25 off. Both score 85%.
test "the nearer of two bodies is built with, though the other would make a taller snowman" {
  game = played(hills[0], [Aim(32, 18, 37), Aim(6, 24, 48), Aim(54, -8, 45), Aim(87, -14, 63)])
  expect game.balls.map(ball => ball.width) == [112, 133, 88, 74]
  expect build(game)?.body.width == 88 and build(game)?.stars() == 2
}
