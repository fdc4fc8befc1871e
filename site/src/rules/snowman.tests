import ./aim { Aim }
import ./samples { played, smooth_hill, snowman_with }

test "three throws down one track don't make a snowman" {
  expect build(played(smooth_hill(), [Aim {}, Aim {}, Aim {}])) is none
}

test "the star for dress takes all three keepsakes" {
  expect snowman_with([:hat], [:carrot], [:leaf]).stars() == 2
  expect snowman_with([:hat], [:leaf], [:scarf]).stars() == 2
  expect snowman_with([:leaf], [:carrot], [:scarf]).stars() == 2
  expect snowman_with([:hat], [:carrot], [:scarf]).stars() == 3
}

test "the star for shape takes 90%" {
  ideal = snowman_with([], [], [])
  fine = Snowman(ideal.base, ideal.body, Tier { ..ideal.head, width: 72 })
  fair = Snowman(ideal.base, ideal.body, Tier { ..ideal.head, width: 73 })
  expect fine.shape() == 90 and fine.height() == 282 and fine.stars() == 2
  expect fair.shape() == 89 and fair.stars() == 1
}
