// The attempt that's being played, and the moves that change it.
import ./commentary { wish }
import ./cues
import ./dragging
import ./rules/aim { Aim, Aims }
import ./rules/attempt { Attempt, Ending }
import ./rules/hills { hills }
import ./rules/vector { Vector }
import ./saving
import ./timing

// The player is shown this many cells of a throw, and has to judge the rest.
const foresight = 90.0

pub var hill_number = saving.latest_hill_number()

// Read `attempt.game` directly. A live value for it nearly doubles the work of a throw.
pub var attempt = Attempt(hills[@hill_number])
pub var aim = Aim {}

pub live planned = @attempt.planned
pub live is_over = @attempt.is_over()

// Like the plan, this holds still during a throw.
pub var builders_wish = wish(@attempt.game, none)

pub live can_throw = @attempt.game.can_throw() and not @is_over
pub live lacks_snow = @can_throw and not @attempt.game.has_snow_for(@aim)
pub live can_build = @planned is not none and not @attempt.game.is_rolling() and not @is_over
pub live can_take_back = not @attempt.aims.thrown.is_empty()
pub live can_start_over = @can_take_back or not @attempt.aims.later.is_empty()
pub live path: List<Vector> = if @can_throw { @attempt.game.foresee(@aim, foresight) } else { [] }

// From the moment that no throw can change a snowman, the hill's record is at least as good.
tested claim if @planned is some(snowman) and not @can_throw and not @attempt.game.is_rolling() {
  saving.records.best.get(@attempt.game.hill.name) is some(best)
    and (best.stars, best.shape) >= (snowman.stars(), snowman.shape())
}

// Choosing the hill that's being played neither interrupts a throw nor discards a result.
pub fn go_to(number: Int) {
  if number == @hill_number { return }
  @hill_number = number
  saving.keep_latest_hill(hills[number])
  resume()
}

task resume_on_opening { resume() }

fn resume() { start_from(saving.aims_at(hills[@hill_number])) }

pub fn start() {
  saving.forget_attempt(@attempt)
  start_from(Aims {})
}

fn start_from(aims: Aims) {
  @attempt = Attempt.replayed(hills[@hill_number], aims)
  @aim = aims.later.first() else aims.thrown.last() else Aim {}
  interrupt()
  consult_builder()
  end_if_out_of_throws()
}

pub fn build_now() {
  if @can_build { end(:asked) }
}

pub fn end_if_out_of_throws() {
  if @attempt.game.throws_left() == 0 { end(:wind) }
}

fn end(ending: Ending) {
  @attempt.finish(ending)
  dragging.stop()
  timing.start_portrait()
  cues.ended(@attempt)
  saving.keep_result(@attempt)
  saving.forget_attempt(@attempt)
}

pub fn set_aim(chosen: Aim) {
  if @can_throw { @aim = chosen }
}

pub fn throw() {
  if not @can_throw or @lacks_snow { return }
  cues.threw()
  @attempt.throw(@aim)
  saving.keep_attempt(@attempt)
  interrupt()
}

pub fn tick() {
  before = cues.Progress(@attempt.game)
  @attempt.tick()
  cues.ticked(before, @attempt.game)
}

// This is for once the balls have stopped.
pub fn finish_throw() {
  // The portrait waits for the last gust, but the player may leave sooner.
  if @attempt.game.throws_left() == 0 { saving.keep_result(@attempt) }
  consult_builder()
  if @attempt.aims.later.first() is some(remembered) { @aim = remembered }
  cues.stopped(@attempt.game)
}

pub fn take_back() {
  if not @can_take_back { return }
  if @attempt.take_back() is some(undone) { @aim = undone }
  saving.keep_attempt(@attempt)
  interrupt()
  consult_builder()
}

// A drag or a gust belongs to the hill as it lay when that began, so neither outlasts a change.
fn interrupt() {
  dragging.stop()
  timing.stop_gust()
}

fn consult_builder() { @builders_wish = wish(@attempt.game, @planned) }
