import ./aim { BallSize, Place }
import ./hill { Patch }
import ./hills { hills }
import ./samples { played, smooth_hill, three_star_throws, wrecking_throw }
import ./snow { fistful }

expect [1, 2, 3, 4].map(thaw => heat_of(15, thaw)) == [1, 2, 1, 2]
expect [1, 2, 3, 4].map(thaw => heat_of(3, thaw)) == [0, 0, 0, 1]

test "a ball starts fist-sized, and grows by what it strips" {
  var game = Game(smooth_hill())
  game.throw(Aim {})
  expect game.balls[0].width == 10
  while game.is_rolling() { game.tick() }
  expect game.balls[0].width > 80
  expect game.snow.balls == [game.snow.fallen - game.snow.ground.sum()]
  for y in 5..120 {
    expect game.snow.ground[grid.cell_at(Vector(80.0, F64(y)))] == 0
  }
}

test "a track widens on its way down" {
  ground = played(smooth_hill(), [Aim {}]).snow.ground
  bare = ground.chunks(grid.columns).map(row => row.count(depth => depth == 0))
  expect 0 < bare[10] < bare[50] < bare[120]
}

test "a ball that follows another's track stays tiny, and finds the carrot gone" {
  game = played(smooth_hill(), [Aim {}, Aim {}])
  expect game.snow.balls[1] == fistful
  expect game.carried_by(0).any(find => find.kind == :carrot)
  expect game.carried_by(1).is_empty()
}

test "a ball picks up only what lies in its way" {
  game = played(smooth_hill(), [Aim {}])
  expect game.carried_by(0).any(find => find.kind == :leaf)
  expect game.carried_by(0).all(find => (find.position.x - 80.0).abs() < 7.0)
}

test "a ball that's knocked on strips snow and picks things up, just as a thrown one does" {
  hill = Hill { ..hills[0], hat: Vector(76.0, 163.0) }
  before = played(hill, three_star_throws)
  after = played(hill, three_star_throws + [wrecking_throw])
  expect before.finds.any(find => find.kind == :hat and find.carrier is none)
  expect after.carried_by(2).any(find => find.kind == :hat)

  cell = grid.cell_at(hill.hat)
  expect before.snow.ground[cell] > 0 and after.snow.ground[cell] == 0
  expect before.balls[2].width == 70 and after.balls[2].width == 80
}

test "only sunny ground melts, and it melts again after each throw" {
  hill = Hill { ..smooth_hill(), sun: [Patch(30.0, 60.0, 30.0, 2.4)] }
  (sunny, shady) = (grid.cell_at(Vector(30.0, 60.0)), grid.cell_at(Vector(130.0, 60.0)))
  first = Game(hill).snow.ground
  for throws in 1..=2 {
    ground = played(hill, List.filled(throws, Aim {})).snow.ground
    expect ground[sunny] == first[sunny] - 2 * throws and ground[shady] == first[shady]
  }
}

// Every throw goes down the middle, far from both the sunny cell and the shady side.
test "there's a thaw after each throw but the last, and none of them touches the shade" {
  hill = Hill {
    ..smooth_hill(),
    throws: 8,
    drifts: [Patch(30.0, 60.0, 30.0, 12.0)],
    sun: [Patch(30.0, 60.0, 30.0, 1.57)],
  }

  sunny = grid.cell_at(Vector(30.0, 60.0))
  expect hill.sun_map()[sunny] == 15
  first = hill.snowfall()
  var game = Game(hill)
  for melted_so_far in [1, 3, 4, 6, 7, 9, 10, 10] {
    game.throw(Aim {})
    while game.is_rolling() { game.tick() }
    expect game.snow.ground[sunny] == first[sunny] - melted_so_far
    for cell, depth in game.snow.ground {
      if cell % grid.columns >= 100 { expect depth == first[cell] }
    }
  }
}

test "there's no throw while a ball is rolling, or after the last" {
  var game = Game(smooth_hill())
  game.throw(Aim {})
  game.throw(Aim(10, 0, 50))
  expect game.balls.size == 1
  expect played(smooth_hill(), List.filled(5, Aim {})).balls.size == 4
}

test "no ball is packed from bare ground, and trying costs no throw" {
  hill = Hill { ..smooth_hill(), drifts: [Patch(80.0, 4.0, 40.0, -20.0)] }
  expect played(hill, [Aim {}]).throws_left() == 4
  expect played(hill, [Aim {}, Aim(0, 0, 50)]).throws_left() == 3
}

test "a ball is within reach only if it stops near the site" {
  game = played(smooth_hill(), [Aim {}, Aim(5, 0, 50)])
  expect game.offers().map(offer => offer.is_within_reach) == [true, false]
}

test "the path that's foreseen is the one that the ball takes" {
  aim = Aim(30, 25, 60, each(10, 11, 35, 60))
  var game = played(Hill { ..smooth_hill(), bumpiness: 1.5 }, [Aim {}])
  path = game.foresee(aim, 70.0)
  expect path.size > 100
  game.throw(aim)
  for position in path {
    expect game.balls[1].position == position
    game.tick()
  }
}

test "a bigger ball sets off at its size, from the same spot and as fast, for one throw" {
  (size, units) = each((20, 32), (40, 256), (60, 864))
  var small = Game(hills[0]), big = Game(hills[0])
  small.throw(Aim(10, 13, 93))
  big.throw(Aim(10, 13, 93, size))
  expect big.balls == [Ball { ..small.balls[0], width: size }]
  expect big.snow.balls == [units] and big.throws_left() == 7
}

test "with too little snow within a meter, there's no throw and no path" {
  before = played(hills[0], [Aim(10, 13, 93, 60)])
  var game = copy before
  game.throw(Aim(10, 13, 93, 60))
  expect game == before and game.foresee(Aim(10, 13, 93, 60), 70.0).is_empty()

  // A smaller ball can still be made there, and one as big can be made further along.
  game.throw(each(Aim(10, 13, 93, 10), Aim(10, 13, 93, 30), Aim(26, 13, 93, 60)))
  expect game.balls.size == 2
}

// A plain model of README.md's rules for Size, which packs a ball a unit at a time. It gives the
// ground that's left, if the ball can be made.
fn ground_after_packing(take ground: List<Units>, aim: Aim) -> List<Units>? {
  distances = List.filled_by(ground.size, cell => grid.center_of(cell).distance_to(aim.start()))
  near = List.filled_by(ground.size, cell => cell).filter(cell => distances[cell] <= 10.0)
  handful = if aim.size == 10 { 4 } else { 1 }
  var units = 0
  while width_of(units) < aim.size {
    nearest = try near.filter(cell => ground[cell] >= handful).min_by(cell => distances[cell])
    ground[nearest] -= handful
    units += handful
  }

  ground
}

fn expect_packed_as_modeled(edit game: Game, aim: Aim) {
  before = game
  game.throw(aim)
  if ground_after_packing(before.snow.ground, aim) is some(left) {
    expect game.snow.ground == left and game.balls.last()?.width == aim.size
  } else {
    expect game == before
  }

  while game.is_rolling() { game.tick() }
}

// Throws that stand this close together compete for snow.
type Step = Int where -6 <= it <= 6

test "a ball is packed as a plain model packs it, or refused just when that can't" (
  place: Place,
  throws: [(Step, BallSize); 5],
) {
  set_time_limit(120s)
  var game = Game(hills[0])
  for (step, size) in throws {
    expect_packed_as_modeled(edit game, Aim(place, 0, 50, size).nudged(place: step))
  }
}

test "one spot's snow can be used up, down to the last fistful" {
  var game = Game(Hill { ..smooth_hill(), throws: 60 })
  for _ in 0..3 { expect_packed_as_modeled(edit game, Aim(50, 0, 50, 40)) }
  for size in reverse 10..=60 { expect_packed_as_modeled(edit game, Aim(50, 0, 50, size)) }
  expect game.balls.size > 3 and not game.has_snow_for(Aim {})
}

test "a fistful comes from one cell, though a bigger ball can be scraped from thin snow" {
  var game = Game(Hill { ..smooth_hill(), drifts: [Patch(80.0, 4.0, 400.0, -3.5)] })
  expect not game.has_snow_for(Aim {})
  for size in [10, 11] { expect_packed_as_modeled(edit game, Aim(50, 0, 50, size)) }
  expect game.balls.size == 1
}
