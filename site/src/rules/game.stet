// One attempt at a hill: the throws, the snow that they gather, and the thaws between them.
import ./aim { Aim }
import ./ball { Ball, collide, ticks_per_second }
import ./builder { Offer }
import ./finds { Find, Kind, strew }
import ./grid
import ./hill { Hill, reach }
import ./packing { is_from_nearby, is_to_hand }
import ./snow { Snow, Units }
import ./vector { Vector }
import ./width { units_for, width_of }

// The helpers that only claims and proofs use.
part game_spec

// Balls stop by themselves long before this. It's here so that no throw can go on forever.
const most_ticks = 30 * ticks_per_second

// `ticks_left` is 0 between throws.
pub type Game {
  pub readonly hill: Hill,
  pub readonly snow: Snow,
  pub readonly balls: List<Ball>,
  pub readonly finds: List<Find>,
  sun: Frozen<List<Units>>,
  ticks_left: Int,
}
  claim @snow.ground.size == grid.cell_count
  // The sun's map is only kept for speed, and is always the hill's own.
  claim @sun.value == @hill.sun_map() and @sun.size == grid.cell_count
  claim if @ticks_left > 0 { @balls.size > 0 }
  // Each ball is as wide as the snow in it makes it.
  claim @balls.size == @snow.balls.size
  claim every i in 0..@balls.size { @balls[i].width == width_of(@snow.balls[i]) }

pub fn Game.new(hill: Hill) -> Game {
  claim identical(result.hill, hill) and result.balls.is_empty()
  claim result.snow.ground == hill.snowfall() and result.snow.melted == 0

  Game {
    hill,
    snow: Snow(hill.snowfall()),
    balls: [],
    finds: strew(hill),
    sun: Frozen.of(hill.sun_map()),
    ticks_left: 0,
  }
}

pub fn Game.is_rolling(self) -> Bool { @ticks_left > 0 }
pub fn Game.throws_left(self) -> Int { @hill.throws - @balls.size }
pub fn Game.can_throw(self) -> Bool { @throws_left() > 0 and not @is_rolling() }

pub fn Game.offers(self) -> List<Offer> {
  claim result.size == @balls.size
  claim every i, ball in @balls {
    result[i].width == ball.width
      and result[i].is_within_reach == (ball.position.distance_to(@hill.site) <= reach)
  }

  claim every i in 0..@balls.size {
    every kind: Kind {
      result[i].carried.has(kind) == any find in @finds { find.kind == kind and find.carrier == i }
    }
  }

  List.filled_by(@balls.size, i => Offer {
    width: @balls[i].width,
    is_within_reach: @balls[i].position.distance_to(@hill.site) <= reach,
    carried: @carried_by(i).map(find => find.kind),
  })
}

pub fn Game.carried_by(self, ball: Int) -> List<Find> {
  @finds.filter(find => find.carrier == ball)
}

pub fn Game.has_snow_for(self, aim: Aim) -> Bool {
  packing.has_enough(@snow, aim.start(), aim.size)
}

// Packs a ball from the snow nearest the thrower, and sets it rolling.
pub fn Game.throw(edit self, aim: Aim) {
  claim follows(@snow, old @snow) and @snow.melted == old @snow.melted
  claim if not old @can_throw() { identical(self, old self) }
  claim identical(@hill, old @hill) and identical(@finds, old @finds)

  // A throw is made just when one is left, no other is under way, and there's snow to hand.
  spec is_made = old @balls.size < old @hill.throws
    and not old @is_rolling()
    and is_to_hand(old @snow, aim.start(), aim.size)

  claim if is_made {
    @is_rolling() and @snow.balls == old @snow.balls + [units_for(aim.size)]
  } else {
    identical(self, old self)
  }

  // The new ball is the size that was chosen and sets off as it was aimed, and the others are left
  // where they lie.
  claim if is_made {
    thrown = Ball { position: aim.start(), velocity: aim.velocity(), width: aim.size }
    identical(@balls, old @balls + [thrown])
  }

  claim if is_made {
    is_from_nearby(@snow.ground, old @snow.ground, aim.start(), aim.size)
  }

  if not @can_throw() or not @has_snow_for(aim) { return }
  start = aim.start()
  packing.pack(edit @snow, start, aim.size)
  @balls.push(Ball { position: start, velocity: aim.velocity(), width: aim.size })
  @ticks_left = most_ticks
}

// Moves a throw on by one tick. Once every ball has stopped, the sun gets its turn.
pub fn Game.tick(edit self) {
  claim follows(@snow, old @snow)

  // Snow melts only between throws.
  claim if @snow.melted != old @snow.melted { old @is_rolling() and @can_throw() }

  // A cell that a ball passes over is left bare. Any other loses just what the sun melts there,
  // which it does after every throw but the last.
  claim every cell in 0..grid.cell_count {
    if any i in 0..old @balls.size { passes_over(old self, i, cell) } {
      @snow.ground[cell] == 0
    } else if old @is_rolling() and not @is_rolling() and @balls.size < @hill.throws {
      @snow.ground[cell] == max(0, old @snow.ground[cell] - melt_due(@sun[cell], @balls.size))
    } else {
      @snow.ground[cell] == old @snow.ground[cell]
    }
  }

  // Snow in the shade is safe until a ball comes for it.
  claim every cell in 0..grid.cell_count {
    if @sun[cell] == 0 and @snow.ground[cell] != old @snow.ground[cell] {
      any i in 0..old @balls.size { passes_over(old self, i, cell) }
    }
  }

  // A ball grows only by passing over snow. Bare ground adds nothing, and nor does lying still.
  claim every i in 0..old @balls.size {
    if @snow.balls[i] != old @snow.balls[i] { meets_snow(old self, i) }
  }

  // Nothing appears or vanishes, and a ball keeps what it carries.
  claim are_kept(@finds, old @finds)

  // A loose thing goes to a moving ball that touches it, and is left lying only if there's none.
  claim every n, find in old @finds {
    if find.carrier is none {
      match @finds[n].carrier {
        some(i) => 0 <= i < @balls.size and runs_into(old self, i, @balls[i].width, find)
        none => every i in 0..@balls.size { not runs_into(old self, i, @balls[i].width, find) }
      }
    }
  }

  // A throw lasts until every ball has stopped or its time is up. Between throws, nothing stirs.
  claim if old @is_rolling() {
    @ticks_left < old @ticks_left
      and @is_rolling() == (old @ticks_left > 1 and any ball in @balls { ball.is_moving() })
  } else {
    identical(self, old self)
  }

  claim @balls.size == old @balls.size and identical(@hill, old @hill)

  if not @is_rolling() { return }
  for i in 0..@balls.size {
    invariant every later in i..@balls.size { identical(@balls[later], old @balls[later]) }
    invariant every cell in 0..grid.cell_count {
      if any done in 0..i { passes_over(old self, done, cell) } {
        @snow.ground[cell] == 0
      } else {
        @snow.ground[cell] == old @snow.ground[cell]
      }
    }

    invariant every n, find in old @finds {
      if find.carrier is none {
        match @finds[n].carrier {
          some(done) => 0 <= done < i and runs_into(old self, done, @balls[done].width, find)
          none => every done in 0..i { not runs_into(old self, done, @balls[done].width, find) }
        }
      }
    }

    if @balls[i].is_moving() { @roll(i) }
  }

  collide_all(edit @balls)
  @ticks_left = if @balls.any(ball => ball.is_moving()) { @ticks_left - 1 } else { 0 }
  if @can_throw() { @snow.thaw(@sun.map(tenths => heat_of(tenths, @balls.size))) }
}

fn Game.roll(edit self, index: Int) {
  claim follows(@snow, old @snow) and @snow.melted == old @snow.melted

  // The ball gains exactly what the ground loses.
  claim @snow.balls[index] - old @snow.balls[index] == old @snow.ground.sum() - @snow.ground.sum()

  claim every cell in 0..grid.cell_count {
    @snow.ground[cell]
      == if path_of(old @balls[index], @hill).has(cell) { 0 } else { old @snow.ground[cell] }
  }

  claim are_kept(@finds, old @finds)
  claim every n, find in old @finds {
    if find.carrier is none {
      @finds[n].carrier
        == if touches(old @balls[index], @hill, @balls[index].width, find) {
          some(index)
        } else {
          none
        }
    }
  }

  claim @balls.size == old @balls.size
  claim every i in 0..@balls.size {
    if @snow.balls[i] != old @snow.balls[i] {
      i == index and any cell in 0..grid.cell_count { @snow.ground[cell] != old @snow.ground[cell] }
    }
  }

  claim every i in 0..@balls.size { i == index or identical(@balls[i], old @balls[i]) }

  edit ball = @balls[index]
  ball.roll(@hill)
  before = @snow.balls[index]
  cells = grid.cells_near(ball.position, ball.footprint())
  prove cells == path_of(old @balls[index], @hill)
  @snow.strip_all(cells, index)
  ball.share_momentum(before, @snow.balls[index])
  ball.width = width_of(@snow.balls[index])
  pick_up(edit @finds, ball, index)
}

fn pick_up(edit finds: [Find], ball: Ball, index: Int) {
  for edit find in finds {
    is_touching = find.position.distance_to(ball.position) <= ball.footprint() + find.kind.size
    if is_touching and find.carrier is none { find.carrier = index }
  }
}

fn collide_all(edit balls: List<Ball>) {
  claim balls.size == old balls.size
  claim every i in 0..balls.size { balls[i].width == old balls[i].width }

  for later in 0..balls.size {
    for earlier in 0..later { balls.edit_two(earlier, later, collide) }
  }
}

// The whole units that a thaw melts from a cell, counting thaws from 1. The sun's strength is in
// tenths, which add up from one thaw to the next, so a patch spreads outward as the day goes on.
fn heat_of(tenths: Units, thaw: Int) -> Units {
  claim if thaw >= 1 { result == melt_due(tenths, thaw) }

  tenths * thaw / 10 - tenths * (thaw - 1) / 10
}

// Where a throw would take its ball at each tick, until it stops or has rolled `distance` cells. A
// throw that can't be made has no path.
pub fn Game.foresee(self, aim: Aim, distance: F64) -> List<Vector> {
  claim result.is_empty() == not (@can_throw() and is_to_hand(@snow, aim.start(), aim.size))
  claim every tick, position in result {
    if played_on(self, aim, tick) returns later {
      identical(later.balls.get(@balls.size)?.position, some(position))
    }
  }

  var trial = copy self, path = [aim.start()].list(), rolled = 0.0
  trial.throw(aim)
  thrown = @balls.size
  if trial.balls.size == thrown { return [] }
  while rolled < distance and trial.balls.get(thrown)?.is_moving() == true and trial.is_rolling() {
    invariant if played_on(self, aim, path.size - 1) returns later { identical(trial, later) }

    from = trial.balls[thrown].position
    trial.tick()
    path.push(trial.balls[thrown].position)
    rolled += from.distance_to(trial.balls[thrown].position)
  }

  path
}
