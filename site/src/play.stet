// The attempt that's being played, and how it moves on in time.
import storage
import ./rules/records { Records, Score }
import ./commentary { wish }
import ./sounds
import ./rules/finds { keepsakes }
import ./drag { Drag }
import ./rules/vector { Vector }
import ./rules/aim { Aim, Aims }
import ./rules/attempt { Attempt, Ending }
import ./rules/ball { tick_seconds }
import ./rules/hills { hills }
import ./rules/unfinished { Unfinished }

// Throws are shown a little faster than life.
const pace = 1.25
const gust_seconds = 1.4

// The player is shown this many cells of a throw, and has to judge the rest.
const foresight = 90.0

live saved = storage.slot("records", Records {})
pub live records = @saved.value
live begun = storage.slot("unfinished", Unfinished {})
live latest_hill = storage.slot("hill", hills[0].name)

pub var hill_number = hills.find_where(hill => hill.name == @latest_hill.value) else 0

// Read `attempt.game` directly. A live value for it nearly doubles the work of a throw.
pub var attempt = Attempt(hills[@hill_number])
pub var aim = Aim {}
pub var drag: Drag? = none

pub live planned = @attempt.planned
pub live is_over = @attempt.is_over()

// Like the plan, this holds still during a throw.
pub var builders_wish = wish(@attempt.game, none)

// How far the gust after a throw has crossed the hill, from 0 to 1. The thaw shows in its wake.
pub var gust: F64? = none

// The seconds since the snowman was built, or the wind put an end to trying.
pub var seconds_since_end = 0.0

// Time that has passed, but is less than a tick.
var spare_seconds = 0.0

pub live can_throw = @attempt.game.can_throw() and not @is_over
pub live lacks_snow = @can_throw and not @attempt.game.has_snow_for(@aim)
pub live can_build = @planned is not none and not @attempt.game.is_rolling() and not @is_over
pub live can_take_back = not @attempt.aims.thrown.is_empty()
pub live can_start_over = @can_take_back or not @attempt.aims.later.is_empty()
pub live path: List<Vector> = if @can_throw { @attempt.game.foresee(@aim, foresight) } else { [] }

// From the moment that no throw can change a snowman, the hill's record is at least as good.
tested claim if @planned is some(snowman) and not @can_throw and not @attempt.game.is_rolling() {
  @records.best.get(@attempt.game.hill.name) is some(best)
    and (best.stars, best.shape) >= (snowman.stars(), snowman.shape())
}

// Choosing the hill that's being played neither interrupts a throw nor discards a result.
pub fn go_to(number: Int) {
  if number == @hill_number { return }
  @hill_number = number
  @latest_hill.set(hills[number].name)
  resume()
}

task resume_on_opening { resume() }

fn resume() { start_from(@begun.value.at(hills[@hill_number].name)) }

pub fn start() {
  forget_attempt()
  start_from(Aims {})
}

fn start_from(aims: Aims) {
  @attempt = Attempt.replayed(hills[@hill_number], aims)
  @aim = aims.later.first() else aims.thrown.last() else Aim {}
  @drag = none
  @gust = none
  consult_builder()
  if @attempt.game.throws_left() == 0 { end(:wind) }
}

fn keep_attempt() {
  (name, aims) = (@attempt.game.hill.name, @attempt.aims)
  @begun.change(it => it.keep(name, aims))
}

fn forget_attempt() {
  (name, aims) = (@attempt.game.hill.name, @attempt.aims)
  @begun.change(it => it.forget(name, aims))
}

pub fn build_now() {
  if @can_build { end(:asked) }
}

fn end(ending: Ending) {
  @attempt.finish(ending)
  @drag = none
  @seconds_since_end = 0.0
  if @planned is none { sounds.melted() } else { sounds.built() }
  save_result()
  forget_attempt()
}

fn save_result() {
  built = @planned else return
  (name, score) = (@attempt.game.hill.name, Score { stars: built.stars(), shape: built.shape() })
  @saved.change(it => it.add(name, score))
}

pub fn set_aim(chosen: Aim) {
  if @can_throw { @aim = chosen }
}

pub fn throw() {
  if not @can_throw or @lacks_snow { return }
  sounds.wake()
  @attempt.throw(@aim)
  keep_attempt()
  @drag = none
  @gust = none
}

pub fn take_back() {
  if not @can_take_back { return }
  if @attempt.take_back() is some(undone) { @aim = undone }
  keep_attempt()
  @drag = none
  @gust = none
  consult_builder()
}

pub fn start_drag(pointer: Int, point: Vector) {
  if not @can_throw or @drag is not none { return }
  @drag = Drag { pointer, from: point, to: point, earlier: @aim }
  move_drag(pointer, point)
}

pub fn move_drag(pointer: Int, point: Vector) {
  if edit @drag is some(drag) and drag.pointer == pointer {
    drag.to = point
    aim_by_drag(drag.aim())
  }
}

pub fn end_drag(pointer: Int) {
  if @drag is some(drag) and drag.pointer == pointer {
    if drag.is_throw() { throw() }
    @drag = none
  }
}

pub fn cancel_drag() {
  if @drag.take() is some(canceled) { aim_by_drag(canceled.earlier) }
}

// A drag leaves the size alone, and the keys may have changed it since the drag began.
fn aim_by_drag(dragged: Aim) { @aim = Aim { ..dragged, size: @aim.size } }

// A button that's let go in another window may never be reported.
task cancel_drag_on_leaving {
  loop {
    await Window.wait_for(["blur"])
    cancel_drag()
  }
}

pub fn advance(seconds: F64) {
  if @is_over {
    @seconds_since_end += seconds
  } else if @attempt.game.is_rolling() {
    roll(seconds)
  } else if @gust is some(crossed) {
    further = crossed + seconds / gust_seconds
    @gust = if further < 1.0 { further } else { none }
    if @gust is none and @attempt.game.throws_left() == 0 { end(:wind) }
  }
}

fn roll(seconds: F64) {
  @spare_seconds += seconds * pace
  while @spare_seconds >= tick_seconds {
    @spare_seconds -= tick_seconds
    tick_aloud()
  }

  if @attempt.game.is_rolling() { return }

  // The portrait waits for the last gust, but the player may leave sooner.
  if @attempt.game.throws_left() == 0 { save_result() }
  consult_builder()
  if @attempt.aims.later.first() is some(remembered) { @aim = remembered }
  @gust = 0.0
  sounds.stopped(@attempt.game.offers()[@attempt.game.balls.size - 1].is_within_reach)
  sounds.gust()
}

// The ball crunches at each radian that it turns, if it's gathering snow just then.
fn tick_aloud() {
  thrown = @attempt.game.balls.size - 1
  (turned, snow, keepsakes_before) =
    (@attempt.game.balls[thrown].turned, @attempt.game.snow.balls[thrown], keepsakes_found())
  @attempt.tick()
  ball = @attempt.game.balls[thrown]
  if ball.turned.floor() > turned.floor() and @attempt.game.snow.balls[thrown] > snow {
    sounds.crunch(ball.width)
  }

  if keepsakes_found() > keepsakes_before { sounds.found_keepsake() }
}

fn keepsakes_found() -> Int {
  @attempt.game.finds.count(find => find.carrier is not none and keepsakes.has(find.kind))
}

fn consult_builder() { @builders_wish = wish(@attempt.game, @planned) }
