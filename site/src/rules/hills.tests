import ./aim { Aim }
import ./ball { ticks_per_second }
import ./game { Game }
import ./grid
import ./samples { HillNumber, played, south_face_throws, three_star_throws }
import ./snowman { build }

const solutions: List<List<Aim>> = [
  three_star_throws,
  [Aim(95, -20, 89), Aim(56, 6, 52), Aim(69, -6, 27)],
  [Aim(81, -20, 87), Aim(58, -45, 17), Aim(0, 24, 47)],
  [Aim(93, -21, 94), Aim(19, 21, 28), Aim(0, 28, 59)],
  south_face_throws,
]

expect hills.size == 5 and hills.all(hill => 5 <= hill.throws <= 8)

// Records and the painted landscape both go by a hill's name.
expect Set.of(hills.map(hill => hill.name)).size == hills.size

test "three stars can be won on every hill" {
  number = each(0..hills.size)
  expect build(played(hills[number], solutions[number]))?.stars() == 3
}

fn expect_clean_throw(edit game: Game, aim: Aim) {
  before = game
  game.throw(aim)
  expect game.balls.size == before.balls.size + 1
  for _ in 0..20 * ticks_per_second { game.tick() }
  expect not game.is_rolling()
  for i, ball in game.balls {
    expect 0.0 <= ball.position.x <= grid.width and 0.0 <= ball.position.y <= grid.length
    for other in game.balls[..i] {
      expect ball.position.distance_to(other.position) > ball.radius() + other.radius() - 1.0
    }
  }

  for i, find in before.finds {
    if find.carrier is not none { expect game.finds[i] == find }
  }
}

test "balls stop by themselves, on the hill and apart, and keep what they carry" (
  number: HillNumber,
  aims: [Aim; 5],
) {
  set_time_limit(120s)
  var game = Game(hills[number])
  for aim in aims { expect_clean_throw(edit game, Aim { ..aim, size: 10 }) }
}

test "so do balls of any size that there's snow for" (number: HillNumber, aims: [Aim; 5]) {
  set_time_limit(120s)
  var game = Game(hills[number])
  for aim in aims {
    if game.has_snow_for(aim) { expect_clean_throw(edit game, aim) }
  }
}

test "on an untouched hill, there's snow for the biggest ball at every place" {
  game = Game(hills[each(0..hills.size)])
  for place in 0..=100 { expect game.has_snow_for(Aim(place, 0, 50, 60)) }
}

test "there's snow to pack even if every throw is from the same place" {
  var game = Game(hills[each(0..hills.size)])
  aim = each(Aim(0, -60, 0), Aim(50, 0, 50), Aim(100, 60, 100))
  while game.can_throw() { expect_clean_throw(edit game, aim) }
}
