// Hills, throws, games and snowmen that several tests share.
import ./aim { Aim }
import ./finds { Find, Kind }
import ./game { Game }
import ./hill { Hill }
import ./snowman { Snowman, Tier }
import ./vector { Vector }

// A position in `hills`, for a test to generate.
pub type HillNumber = Int where 0 <= it < 5

// A hill with no bumps, sun or trees. Its carrot lies straight above the site.
pub fn smooth_hill() -> Hill {
  Hill {
    name: "Smooth",
    advice: "",
    seed: 1,
    throws: 4,
    site: Vector(80.0, 143.0),
    bumpiness: 0.0,
    carrot: Vector(80.0, 60.0),
    scarf: Vector(10.0, 20.0),
    hat: Vector(150.0, 20.0),
  }
}

pub fn finds_of(kinds: [Kind]) -> List<Find> {
  kinds.map(kind => Find { kind, position: Vector {} })
}

pub fn played(hill: Hill, aims: [Aim]) -> Game {
  var game = Game(hill)
  for aim in aims {
    game.throw(aim)
    while game.is_rolling() { game.tick() }
  }

  game
}

// The aim itself, or a fistful's if there's too little snow for it, so that a generated throw isn't
// wasted.
pub fn within_means(game: Game, aim: Aim) -> Aim {
  if game.has_snow_for(aim) { aim } else { Aim { ..aim, size: 10 } }
}

// A snowman of perfect shape, whose balls picked up these things.
pub fn snowman_with(base: [Kind], body: [Kind], head: [Kind]) -> Snowman {
  Snowman(
    Tier { ball: 0, width: 120, finds: finds_of(base) },
    Tier { ball: 1, width: 90, finds: finds_of(body) },
    Tier { ball: 2, width: 60, finds: finds_of(head) },
  )
}

// On the first hill, these make balls of 137, 109 and 70 cm, which bring a keepsake each.
pub const three_star_throws: List<Aim> = [Aim(10, 13, 93), Aim(61, -21, 12), Aim(91, -33, 11)]

// After those three, this knocks the head out of the ring.
pub const wrecking_throw = Aim(70, -10, 80)

// This uses up a throw. It goes down the right edge, far from the ring.
pub const wasted_throw = Aim(100, 0, 100)

// On the first hill, these use up every throw, and leave nothing to build with.
pub const puddle_throws: List<Aim> = List.filled(8, wasted_throw)

// On South Face, these leave a three-star trio in the ring, with one throw to go.
pub const south_face_throws: List<Aim> = [
  Aim(90, -26, 77), Aim(27, 37, 22), Aim(46, -6, 61), Aim(11, 23, 28),
]

// On Molehills, these leave two balls of 128 cm in the ring, and the later one has the scarf.
pub const tied_throws: List<Aim> = [
  Aim(2, 24, 74), Aim(82, -12, 85), Aim(89, -9, 37), Aim(65, 0, 43), Aim(92, -5, 88),
  Aim(46, 15, 68), Aim(64, 2, 26),
]

// On Fir Wood, these leave four balls close together. The last knocks the third out of the ring.
pub const crowded_throws: List<Aim> = [
  Aim(81, -20, 87), Aim(30, 0, 60), Aim(50, -8, 90), Aim(10, 12, 40), Aim(40, 0, 100),
]
