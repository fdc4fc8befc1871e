// The finished snowman, and the stars that it earns.
import ./builder { Trio, best_trio, can_stand, is_as_near, shape_of, stars_for, widths_of }
import ./finds { Find, Kind, keepsakes }
import ./game { Game }
import ./hill { reach }

pub const fine_shape = 90

// One of a snowman's balls. `ball` is its position in the order thrown.
pub data Tier { ball: Int, width: Int, finds: List<Find> }

pub type Snowman { pub readonly base: Tier, pub readonly body: Tier, pub readonly head: Tier }
  // A larger ball is never on a smaller one.
  claim @base.width >= @body.width >= @head.width

pub fn Snowman.new(take base: Tier, take body: Tier, take head: Tier) -> Snowman {
  proved require base.width >= body.width >= head.width

  Snowman { base, body, head }
}

// The snowman that the builder would make from the balls as they lie.
pub fn build(game: Game) -> Snowman? {
  claim if result is some(made) {
    is_from(game, made.base)
      and is_from(game, made.body)
      and is_from(game, made.head)
      and made.base.ball != made.body.ball
      and made.body.ball != made.head.ball
      and made.base.ball != made.head.ball
      and made.head.width >= builder.smallest_head
      and made.shape() >= builder.poorest_shape
  }

  // The player is never refused a snowman, or given a worse one, when a better one could stand.
  claim every trio: Trio {
    if can_stand(game.offers(), trio) {
      result is some(made) and made.shape() >= trio.shape(game.offers())
    }
  }

  // No other trio is nearer to 4 : 3 : 2, even by too little to show in its score.
  claim every trio: Trio {
    if can_stand(game.offers(), trio) and result is some(made) {
      widths = (made.base.width, made.body.width, made.head.width)
      is_as_near(widths, widths_of(game.offers(), trio))
    }
  }

  // A tie never costs a star.
  claim every trio: Trio {
    if can_stand(game.offers(), trio) and result is some(made) and is_tied(game, made, trio) {
      if made.stars() returns stars { stars >= stars_for(game.offers(), trio) }
    }
  }

  // With as many stars, the taller trio wins, and then the earlier base, body and head.
  claim every trio: Trio {
    if can_stand(game.offers(), trio)
        and result is some(made)
        and is_tied(game, made, trio)
        and made.stars() == stars_for(game.offers(), trio) {
      (base, body, head) = widths_of(game.offers(), trio)
      lead = made.base.width + made.body.width + made.head.width - (base + body + head)
      balls = (made.base.ball, made.body.ball, made.head.ball)
      lead > 0 or (lead == 0 and balls <= (trio.base, trio.body, trio.head))
    }
  }

  offers = game.offers()
  trio = try best_trio(offers)
  prove every other: Trio {
    if can_stand(offers, other) { trio.shape(offers) >= other.shape(offers) }
  } by {
    builder.nearer_never_scores_less(widths_of(offers, trio), widths_of(offers, other))
  }

  snowman = Snowman(tier_of(game, trio.base), tier_of(game, trio.body), tier_of(game, trio.head))

  // The snowman earns just the stars that the builder counted on.
  prove every kind: Kind {
    brought(snowman, kind) == builder.carries(offers, trio, kind)
  }

  prove snowman.stars() == stars_for(offers, trio)
  snowman
}

// The tier is a ball that lies within reach, with all that it picked up and nothing else.
spec fn is_from(game: Game, tier: Tier) -> Bool {
  0 <= tier.ball < game.balls.size
    and game.balls[tier.ball].position.distance_to(game.hill.site) <= reach
    and tier.width == game.balls[tier.ball].width
    and identical(tier.finds, game.finds.filter(find => find.carrier == tier.ball))
}

// The trio's proportions are no worse than the snowman's.
spec fn is_tied(game: Game, made: Snowman, trio: Trio) -> Bool {
  widths = (made.base.width, made.body.width, made.head.width)
  is_as_near(widths_of(game.offers(), trio), widths)
}

fn tier_of(game: Game, ball: Int) -> Tier {
  Tier { ball, width: game.balls[ball].width, finds: game.carried_by(ball) }
}

pub fn Snowman.shape(self) -> Int { shape_of(@base.width, @body.width, @head.width) }
pub fn Snowman.height(self) -> Int { @base.width + @body.width + @head.width }
pub fn Snowman.finds(self) -> List<Find> { @base.finds + @body.finds + @head.finds }
pub fn Snowman.has(self, kind: Kind) -> Bool { @finds().any(find => find.kind == kind) }

pub table Star | goal: Text {
  standing     | "Build a snowman"
  shapely      | "Get a shape of {fine_shape}% or better"
  dressed      | "Bring the carrot, scarf and hat"
}

pub fn Snowman.earns(self, star: Star) -> Bool {
  match star {
    :standing => true
    :shapely => @shape() >= fine_shape
    :dressed => keepsakes.all(kind => @has(kind))
  }
}

pub fn Snowman.stars(self) -> Int {
  spec is_dressed = brought(self, :carrot) and brought(self, :scarf) and brought(self, :hat)
  claim result == 1 + (if @shape() >= 90 { 1 } else { 0 }) + (if is_dressed { 1 } else { 0 })

  Star.all.count(star => @earns(star))
}

spec fn brought(snowman: Snowman, kind: Kind) -> Bool {
  any find in snowman.base.finds + snowman.body.finds + snowman.head.finds { find.kind == kind }
}
