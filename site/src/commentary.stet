// What the page says about a game.
import ./rules/builder { smallest_head }
import ./rules/finds { describe }
import ./rules/game { Game }
import ./rules/snowman { Snowman }

// How the latest throw went.
pub fn news(game: Game) -> Text {
  ball = game.balls.last() else return game.hill.advice
  if game.is_rolling() { return "Rolling…" }
  number = game.balls.size
  offset = ball.position - game.hill.site
  place = whereabouts(
    game.offers()[number - 1].is_within_reach,
    offset.x.abs() > offset.y.abs(),
    offset.y < 0.0,
  )
  "Ball {number} stopped {place}, {ball.width} cm wide, with {describe(game.carried_by(number - 1))}."
}

table whereabouts(is_within_reach: Bool, is_to_one_side: Bool, is_uphill: Bool) -> Str {
  true | _    | _    => "in the ring"
  _    | true | _    => "off to the side"
  _    | _    | true => "short of the ring"
  _    | _    | _    => "past the ring"
}

pub fn last_word(built: Snowman?) -> Text {
  snowman = built else return "The warm wind has come, and there's no snowman this year."
  "The last snowman of the winter stands {snowman.height()} cm tall."
}

// What the builder would like next.
pub fn wish(game: Game, planned: Snowman?) -> Text {
  // It never asks for balls that it has, and always says why it won't build with them.
  spec has_three = game.offers().count(offer => offer.is_within_reach and offer.width >= 20) >= 3
  claim if has_three { not result.starts_with("Stop three balls") }
  claim result.starts_with("These don't suit") == (has_three and planned is none)

  usable = game.offers().filter(offer => offer.is_usable()).map(offer => offer.width)
  prove has_three == (usable.size >= 3)
  widest = usable.max() else 0
  base = planned?.base.width else widest

  // The ideal head for a small base would be too small to build with.
  is_small = base < 2 * smallest_head
  ideal: Text = if is_small {
    "Widths of 4 : 3 : 2 look best."
  } else {
    "A {base} cm base wants a body of {(3 * base + 2) / 4} and a head of {(base + 1) / 2}."
  }

  if usable.size >= 3 and planned is none { return "These don't suit each other. {ideal}" }
  if usable.size < 3 and is_small { "Stop three balls in the ring. {ideal}" } else { ideal }
}

// What the builder makes of a ball, in a word.
pub fn role_of(game: Game, planned: Snowman?, ball: Int) -> Text {
  offer = game.offers()[ball]
  if game.is_rolling() and game.balls[ball].is_moving() { return "…" }
  if not offer.is_within_reach { return "out" }
  if not offer.is_usable() { return "tiny" }
  snowman = planned else return "in"
  if ball == snowman.base.ball { return "base" }
  if ball == snowman.body.ball { return "body" }
  if ball == snowman.head.ball { "head" } else { "spare" }
}
