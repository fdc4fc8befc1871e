// Which sound each moment of an attempt calls for. sounds.stet makes them.
import ./rules/attempt { Attempt }
import ./rules/finds { keepsakes }
import ./rules/game { Game }
import ./sounds

// How far the latest throw has got. Its sounds come from what a tick changes in this.
pub type Progress { turned: F64, snow: Int, keepsakes_found: Int }

pub fn Progress.new(game: Game) -> Progress {
  thrown = game.balls.size - 1
  Progress {
    turned: game.balls[thrown].turned,
    snow: game.snow.balls[thrown],
    keepsakes_found: game.finds.count(find => {
      find.carrier is not none and keepsakes.has(find.kind)
    }),
  }
}

// A throw comes from a press, so this is when a browser will allow its sounds.
pub fn threw() { sounds.wake() }

// The ball crunches at each radian that it turns, if it's gathering snow just then.
pub fn ticked(before: Progress, game: Game) {
  now = Progress(game)
  if now.turned.floor() > before.turned.floor() and now.snow > before.snow {
    sounds.crunch(game.balls[game.balls.size - 1].width)
  }

  if now.keepsakes_found > before.keepsakes_found { sounds.found_keepsake() }
}

pub fn stopped(game: Game) {
  sounds.stopped(game.offers()[game.balls.size - 1].is_within_reach)
  sounds.gust()
}

pub fn ended(attempt: Attempt) {
  if attempt.planned is none { sounds.melted() } else { sounds.built() }
}
