// How time moves the attempt on: a throw's ticks, the gust after it, and then the portrait.
import ./play
import ./rules/ball { tick_seconds }

// Throws are shown a little faster than life.
const pace = 1.25
const gust_seconds = 1.4

// How far the gust after a throw has crossed the hill, from 0 to 1. The thaw shows in its wake.
pub var gust: F64? = none

// The seconds since the snowman was built, or the wind put an end to trying.
pub var seconds_since_end = 0.0

// Time that has passed, but is less than a tick.
var spare_seconds = 0.0

pub fn stop_gust() { @gust = none }
pub fn start_portrait() { @seconds_since_end = 0.0 }

pub fn advance(seconds: F64) {
  if play.is_over {
    @seconds_since_end += seconds
  } else if play.attempt.game.is_rolling() {
    roll(seconds)
  } else if @gust is some(crossed) {
    further = crossed + seconds / gust_seconds
    @gust = if further < 1.0 { further } else { none }
    if @gust is none { play.end_if_out_of_throws() }
  }
}

fn roll(seconds: F64) {
  @spare_seconds += seconds * pace
  while @spare_seconds >= tick_seconds {
    @spare_seconds -= tick_seconds
    play.tick()
  }

  if play.attempt.game.is_rolling() { return }
  play.finish_throw()
  @gust = 0.0
}
