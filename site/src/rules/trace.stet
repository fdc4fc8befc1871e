// What's left to see of a throw that was taken back.
import ./aim { Aim }
import ./ball { Ball }
import ./game { Game }
import ./vector { Vector }

// `ball` is as it lay when the throw ended, and `path` has its position at each tick.
pub data Trace { path: List<Vector>, ball: Ball, is_within_reach: Bool }

// The trace of the throw that led from one game to the other.
pub fn Trace.new(before: Game, aim: Aim, after: Game) -> Trace {
  thrown = before.balls.size
  Trace {
    path: whole_path(before, aim),
    ball: after.balls[thrown],
    is_within_reach: after.offers()[thrown].is_within_reach,
  }
}

// This waits for every ball to stop, since one may yet knock the thrown ball further.
fn whole_path(take game: Game, aim: Aim) -> List<Vector> {
  thrown = game.balls.size
  var path = [aim.start()].list()
  game.throw(aim)
  while game.is_rolling() {
    game.tick()
    path.push(game.balls[thrown].position)
  }

  path
}
