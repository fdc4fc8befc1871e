// The terms that game.stet's claims are written in. The game itself mustn't call these, or one slip
// could change both a rule and the claim that checks it.
part of game

// No snow has been made or lost, and no ball has shrunk. No cell has got deeper, so a stripped path
// stays bare.
spec fn follows(after: Snow, before: Snow) -> Bool {
  after.fallen == before.fallen
    and after.ground.size == before.ground.size
    and every cell in 0..after.ground.size { after.ground[cell] <= before.ground[cell] }
    and after.balls.size >= before.balls.size
    and every i in 0..before.balls.size { after.balls[i] >= before.balls[i] }
}

// A ball as it will be after its next tick, before it grows or meets another. The claims take the
// motion as given.
fn moved_on(ball: Ball, hill: Hill) -> Ball {
  var moved = copy ball
  moved.roll(hill)
  moved
}

spec fn path_of(ball: Ball, hill: Hill) -> [Int] {
  opaque
  grid.cells_near(moved_on(ball, hill).position, moved_on(ball, hill).footprint())
}

spec fn is_under_way(game: Game, ball: Int) -> Bool {
  game.is_rolling() and 0 <= ball < game.balls.size and game.balls[ball].is_moving()
}

spec fn passes_over(game: Game, ball: Int, cell: Int) -> Bool {
  is_under_way(game, ball) and path_of(game.balls[ball], game.hill).has(cell)
}

spec fn meets_snow(game: Game, ball: Int) -> Bool {
  any cell in 0..grid.cell_count { passes_over(game, ball, cell) and game.snow.ground[cell] > 0 }
}

// A ball picks things up once it has moved, and grown to `width`.
spec fn touches(ball: Ball, hill: Hill, width: Int, find: Find) -> Bool {
  opaque
  grown = Ball { ..moved_on(ball, hill), width }
  find.position.distance_to(grown.position) <= grown.footprint() + find.kind.size
}

spec fn runs_into(game: Game, ball: Int, width: Int, find: Find) -> Bool {
  is_under_way(game, ball) and touches(game.balls[ball], game.hill, width, find)
}

// These are the same things, and none has left its ball.
spec fn are_kept(after: [Find], before: [Find]) -> Bool {
  after.size == before.size and every n, find in before {
    identical(after[n], Find { ..find, carrier: after[n].carrier })
      and (find.carrier is none or after[n].carrier == find.carrier)
  }
}

// By any thaw, the sun has melted its strength for each thaw so far, rounded down to whole units.
spec fn melt_due(tenths: Int, thaw: Int) -> Int {
  opaque
  (tenths * thaw).floor_div(10) - (tenths * (thaw - 1)).floor_div(10)
}

// The game some ticks after a throw.
fn played_on(take game: Game, aim: Aim, ticks: Int) -> Game {
  if ticks <= 0 {
    game.throw(aim)
    return game
  }

  var later = played_on(game, aim, ticks - 1)
  later.tick()
  later
}
