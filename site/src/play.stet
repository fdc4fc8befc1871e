// The attempt that's being played, and how it moves on in time.
import ./rules/aim { Aim }
import ./rules/ball { tick_seconds }
import ./rules/game { Game }
import ./rules/hills { hills }

// Throws are shown a little faster than life.
const pace = 1.25
const gust_seconds = 1.4

pub var game = Game(hills[0])
pub var aim = Aim {}

// How far the gust after a throw has crossed the hill, from 0 to 1. The thaw shows in its wake.
pub var gust: F64? = none

// Time that has passed, but is less than a tick.
var spare_seconds = 0.0

pub fn set_aim(chosen: Aim) {
  if @game.can_throw() { @aim = chosen }
}

pub fn throw() {
  if not @game.can_throw() { return }
  @game.throw(@aim)
  @gust = none
}

pub fn advance(seconds: F64) {
  if @game.is_rolling() {
    roll(seconds)
  } else if @gust is some(crossed) {
    further = crossed + seconds / gust_seconds
    @gust = if further < 1.0 { further } else { none }
  }
}

fn roll(seconds: F64) {
  @spare_seconds += seconds * pace
  while @spare_seconds >= tick_seconds {
    @spare_seconds -= tick_seconds
    @game.tick()
  }

  if not @game.is_rolling() { @gust = 0.0 }
}
