// What the player chooses for a throw.
import json { Json }
import ./grid
import ./vector { Vector }

pub const widest_angle = 60
pub const smallest_size = 10
pub const largest_size = 60

// How far along the ridge the thrower stands, from left to right.
pub type Place = Int where 0 <= it <= 100

// Degrees to the right of straight down.
pub type Angle = Int where -widest_angle <= it <= widest_angle
pub type Push = Int where 0 <= it <= 100

// How wide the ball is when it sets off, in centimeters. The smallest is a fistful.
pub type BallSize = Int where smallest_size <= it <= largest_size

pub data Aim {
  place: Place = 50,
  angle: Angle = 0,
  push: Push = 50,
  size: BallSize = smallest_size,
}

pub Aim is Json

// All the aims of one attempt: those of the throws that stand, in the order `thrown`, and those
// that are remembered for `later` throws, the next one first.
pub data Aims { thrown: List<Aim> = [], later: List<Aim> = [] }

const ridge_margin = 15.0
const cells_per_place = (grid.width - 2.0 * ridge_margin) / 100.0

pub fn Aim.new(place: Place, angle: Angle, push: Push, size: BallSize = smallest_size) -> Aim {
  Aim { place, angle, push, size }
}

pub fn Aim.nudged(self, place: Int = 0, angle: Int = 0, push: Int = 0, size: Int = 0) -> Aim {
  Aim(
    (@place + place).clamp(0, 100),
    (@angle + angle).clamp(-widest_angle, widest_angle),
    (@push + push).clamp(0, 100),
    (@size + size).clamp(smallest_size, largest_size),
  )
}

pub fn Aim.start(self) -> Vector { Vector(ridge_margin + F64(@place) * cells_per_place, 4.0) }

pub fn Aim.velocity(self) -> Vector {
  angle = F64(@angle).to_radians()
  Vector(angle.sin(), angle.cos()) * (16.0 + 0.6 * F64(@push))
}

pub fn place_nearest(x: F64) -> Place {
  ((x - ridge_margin) / cells_per_place).round().to_int_clamped(0, 100)
}

expect Aim {}.start().x == 80.0 and Aim {}.velocity() == Vector(0.0, 46.0)
expect Aim(99, -59, 10).nudged(place: 2, angle: -2, push: 2) == Aim(100, -60, 12)

expect Aim(50, 0, 50, 59).nudged(size: 2).size == 60
  and Aim(50, 0, 50, 11).nudged(size: -2).size == 10

expect place_nearest(28.0) == 10 and place_nearest(-50.0) == 0 and place_nearest(500.0) == 100
