// The attempt that's being played, and how it moves on in time.
import ./commentary { wish }
import ./cues
import ./drag { Drag }
import ./rules/aim { Aim, Aims }
import ./rules/attempt { Attempt, Ending }
import ./rules/ball { tick_seconds }
import ./rules/hills { hills }
import ./rules/vector { Vector }
import ./saving

// Throws are shown a little faster than life.
const pace = 1.25
const gust_seconds = 1.4

// The player is shown this many cells of a throw, and has to judge the rest.
const foresight = 90.0

pub var hill_number = saving.latest_hill_number()

// Read `attempt.game` directly. A live value for it nearly doubles the work of a throw.
pub var attempt = Attempt(hills[@hill_number])
pub var aim = Aim {}
pub var drag: Drag? = none

pub live planned = @attempt.planned
pub live is_over = @attempt.is_over()

// Like the plan, this holds still during a throw.
pub var builders_wish = wish(@attempt.game, none)

// How far the gust after a throw has crossed the hill, from 0 to 1. The thaw shows in its wake.
pub var gust: F64? = none

// The seconds since the snowman was built, or the wind put an end to trying.
pub var seconds_since_end = 0.0

// Time that has passed, but is less than a tick.
var spare_seconds = 0.0

pub live can_throw = @attempt.game.can_throw() and not @is_over
pub live lacks_snow = @can_throw and not @attempt.game.has_snow_for(@aim)
pub live can_build = @planned is not none and not @attempt.game.is_rolling() and not @is_over
pub live can_take_back = not @attempt.aims.thrown.is_empty()
pub live can_start_over = @can_take_back or not @attempt.aims.later.is_empty()
pub live path: List<Vector> = if @can_throw { @attempt.game.foresee(@aim, foresight) } else { [] }

// From the moment that no throw can change a snowman, the hill's record is at least as good.
tested claim if @planned is some(snowman) and not @can_throw and not @attempt.game.is_rolling() {
  saving.records.best.get(@attempt.game.hill.name) is some(best)
    and (best.stars, best.shape) >= (snowman.stars(), snowman.shape())
}

// Choosing the hill that's being played neither interrupts a throw nor discards a result.
pub fn go_to(number: Int) {
  if number == @hill_number { return }
  @hill_number = number
  saving.keep_latest_hill(hills[number])
  resume()
}

task resume_on_opening { resume() }

fn resume() { start_from(saving.aims_at(hills[@hill_number])) }

pub fn start() {
  saving.forget_attempt(@attempt)
  start_from(Aims {})
}

fn start_from(aims: Aims) {
  @attempt = Attempt.replayed(hills[@hill_number], aims)
  @aim = aims.later.first() else aims.thrown.last() else Aim {}
  @drag = none
  @gust = none
  consult_builder()
  if @attempt.game.throws_left() == 0 { end(:wind) }
}

pub fn build_now() {
  if @can_build { end(:asked) }
}

fn end(ending: Ending) {
  @attempt.finish(ending)
  @drag = none
  @seconds_since_end = 0.0
  cues.ended(@attempt)
  saving.keep_result(@attempt)
  saving.forget_attempt(@attempt)
}

pub fn set_aim(chosen: Aim) {
  if @can_throw { @aim = chosen }
}

pub fn throw() {
  if not @can_throw or @lacks_snow { return }
  cues.threw()
  @attempt.throw(@aim)
  saving.keep_attempt(@attempt)
  @drag = none
  @gust = none
}

pub fn take_back() {
  if not @can_take_back { return }
  if @attempt.take_back() is some(undone) { @aim = undone }
  saving.keep_attempt(@attempt)
  @drag = none
  @gust = none
  consult_builder()
}

pub fn start_drag(pointer: Int, point: Vector) {
  if not @can_throw or @drag is not none { return }
  @drag = Drag { pointer, from: point, to: point, earlier: @aim }
  move_drag(pointer, point)
}

pub fn move_drag(pointer: Int, point: Vector) {
  if edit @drag is some(drag) and drag.pointer == pointer {
    drag.to = point
    aim_by_drag(drag.aim())
  }
}

pub fn end_drag(pointer: Int) {
  if @drag is some(drag) and drag.pointer == pointer {
    if drag.is_throw() { throw() }
    @drag = none
  }
}

pub fn cancel_drag() {
  if @drag.take() is some(canceled) { aim_by_drag(canceled.earlier) }
}

// A drag leaves the size alone, and the keys may have changed it since the drag began.
fn aim_by_drag(dragged: Aim) { @aim = Aim { ..dragged, size: @aim.size } }

// A button that's let go in another window may never be reported.
task cancel_drag_on_leaving {
  loop {
    await Window.wait_for(["blur"])
    cancel_drag()
  }
}

pub fn advance(seconds: F64) {
  if @is_over {
    @seconds_since_end += seconds
  } else if @attempt.game.is_rolling() {
    roll(seconds)
  } else if @gust is some(crossed) {
    further = crossed + seconds / gust_seconds
    @gust = if further < 1.0 { further } else { none }
    if @gust is none and @attempt.game.throws_left() == 0 { end(:wind) }
  }
}

fn roll(seconds: F64) {
  @spare_seconds += seconds * pace
  while @spare_seconds >= tick_seconds {
    @spare_seconds -= tick_seconds
    tick()
  }

  if @attempt.game.is_rolling() { return }

  // The portrait waits for the last gust, but the player may leave sooner.
  if @attempt.game.throws_left() == 0 { saving.keep_result(@attempt) }
  consult_builder()
  if @attempt.aims.later.first() is some(remembered) { @aim = remembered }
  @gust = 0.0
  cues.stopped(@attempt.game)
}

fn tick() {
  before = cues.Progress(@attempt.game)
  @attempt.tick()
  cues.ticked(before, @attempt.game)
}

fn consult_builder() { @builders_wish = wish(@attempt.game, @planned) }
