// The attempt that's being played, and how it moves on in time.
import storage
import ./rules/records { Records, Score }
import ./commentary { wish }
import ./rules/snowman { Snowman, build }
import ./sounds
import ./rules/finds { keepsakes }
import ./drag { Drag }
import ./rules/vector { Vector }
import ./rules/aim { Aim }
import ./rules/ball { tick_seconds }
import ./rules/game { Game }
import ./rules/hills { hills }

// Throws are shown a little faster than life.
const pace = 1.25
const gust_seconds = 1.4

// The player is shown this many cells of a throw, and has to judge the rest.
const foresight = 90.0

live saved = storage.slot("records", Records {})
pub live records = @saved.value

pub var hill_number = 0
pub var game = Game(hills[@hill_number])
pub var aim = Aim {}
pub var drag: Drag? = none

// The builder thinks again only when the balls have stopped, so these hold still during a throw.
pub var planned: Snowman? = none
pub var builders_wish = wish(@game, none)

// How far the gust after a throw has crossed the hill, from 0 to 1. The thaw shows in its wake.
pub var gust: F64? = none

// The seconds since the snowman was built, or the wind put an end to trying.
pub var seconds_since_end: F64? = none

// Time that has passed, but is less than a tick.
var spare_seconds = 0.0

pub live is_over = @seconds_since_end is not none
pub live can_throw = @game.can_throw() and not @is_over
pub live can_build = @planned is not none and not @game.is_rolling() and not @is_over
pub live path: List<Vector> = if @can_throw { @game.foresee(@aim, foresight) } else { [] }

// Choosing the hill that's being played doesn't throw the attempt away.
pub fn go_to(number: Int) {
  if number == @hill_number and not @is_over { return }
  @hill_number = number
  start()
}

pub fn start() {
  @game = Game(hills[@hill_number])
  @aim = Aim {}
  @drag = none
  @gust = none
  @seconds_since_end = none
  consult_builder()
}

pub fn build_now() {
  if @can_build { end() }
}

fn end() {
  @drag = none
  @seconds_since_end = 0.0
  built = @planned else return sounds.melted()
  sounds.built()
  (name, score) = (@game.hill.name, Score { stars: built.stars(), shape: built.shape() })
  @saved.change(it => it.add(name, score))
}

pub fn set_aim(chosen: Aim) {
  if @can_throw { @aim = chosen }
}

pub fn throw() {
  if not @can_throw { return }
  sounds.wake()
  @game.throw(@aim)
  @drag = none
  @gust = none
}

pub fn start_drag(pointer: Int, point: Vector) {
  if not @can_throw or @drag is not none { return }
  @drag = Drag { pointer, from: point, to: point, earlier: @aim }
  move_drag(pointer, point)
}

pub fn move_drag(pointer: Int, point: Vector) {
  if edit @drag is some(drag) and drag.pointer == pointer {
    drag.to = point
    @aim = drag.aim()
  }
}

pub fn end_drag(pointer: Int) {
  if @drag is some(drag) and drag.pointer == pointer {
    if drag.is_throw() { throw() }
    @drag = none
  }
}

pub fn cancel_drag() {
  if @drag.take() is some(canceled) { @aim = canceled.earlier }
}

// A button that's let go in another window may never be reported.
task cancel_drag_on_leaving {
  loop {
    await Window.wait_for(["blur"])
    cancel_drag()
  }
}

pub fn advance(seconds: F64) {
  if @seconds_since_end is some(so_far) {
    @seconds_since_end = so_far + seconds
  } else if @game.is_rolling() {
    roll(seconds)
  } else if @gust is some(crossed) {
    further = crossed + seconds / gust_seconds
    @gust = if further < 1.0 { further } else { none }
    if @gust is none and @game.throws_left() == 0 { end() }
  }
}

fn roll(seconds: F64) {
  @spare_seconds += seconds * pace
  while @spare_seconds >= tick_seconds {
    @spare_seconds -= tick_seconds
    tick_aloud()
  }

  if @game.is_rolling() { return }
  consult_builder()
  @gust = 0.0
  sounds.stopped(@game.offers()[@game.balls.size - 1].is_within_reach)
  sounds.gust()
}

// The ball crunches at each radian that it turns, if it's gathering snow just then.
fn tick_aloud() {
  thrown = @game.balls.size - 1
  (turned, snow, keepsakes_before) =
    (@game.balls[thrown].turned, @game.snow.balls[thrown], keepsakes_found())
  @game.tick()
  ball = @game.balls[thrown]
  if ball.turned.floor() > turned.floor() and @game.snow.balls[thrown] > snow {
    sounds.crunch(ball.width)
  }

  if keepsakes_found() > keepsakes_before { sounds.found_keepsake() }
}

fn keepsakes_found() -> Int {
  @game.finds.count(find => find.carrier is not none and keepsakes.has(find.kind))
}

fn consult_builder() {
  @planned = build(@game)
  @builders_wish = wish(@game, @planned)
}
