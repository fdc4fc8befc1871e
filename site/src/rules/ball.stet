// How a ball moves. Distances are in cells, and speeds are in cells a second.
import ./grid
import ./hill { Hill, ramp, trunk_radius }
import ./snow { Units }
import ./vector { Vector }

// Balls move in fixed ticks, so that a throw goes the same way on every screen.
pub const ticks_per_second = 100
pub const tick_seconds = 1.0 / F64(ticks_per_second)

const downhill_pull = 14.0
const pull_of_bumps = 55.0
const drag = 0.2
const bounciness = 0.25

// A ball carries on as if it were this many units heavier. Without that, the first few steps of
// snow would soak up the whole push.
const extra_inertia = 12000.0

// A ball that creeps along for long enough settles where it is.
const creeping_speed = 2.5
const ticks_to_settle = 25

// `width` is in centimeters, and `turned` is how far the ball has rotated, in radians.
pub data Ball {
  position: Vector,
  velocity: Vector,
  width: Int,
  turned: F64 = 0.0,
  creeping_ticks: Int = 0,
}

pub fn Ball.radius(self) -> F64 { F64(@width) / 2.0 / grid.centimeters_per_cell }
pub fn Ball.is_moving(self) -> Bool { @creeping_ticks < ticks_to_settle }

// The radius of the ground that it strips. Even the smallest ball covers the cell that it's on.
pub fn Ball.footprint(self) -> F64 { max(0.95 * @radius(), 0.9) }

// Moves the ball on by one tick.
pub fn Ball.roll(edit self, hill: Hill) {
  claim @width == old @width

  slope = Vector(0.0, downhill_pull * ramp(@position.y, 128.0, 76.0))
  @velocity += (slope - hill.rise(@position) * pull_of_bumps) * tick_seconds
  @brake()
  @position += @velocity * tick_seconds
  @turned += @velocity.length() * tick_seconds / max(@radius(), 1.5)
  for tree in hill.trees { @bounce_off(tree) }
  @stay_on_hill()
  @creeping_ticks = if @velocity.length() < creeping_speed { @creeping_ticks + 1 } else { 0 }
  if not @is_moving() { @velocity = Vector {} }
}

// A heavier ball sinks in further, so it's harder to keep rolling.
fn Ball.brake(edit self) {
  speed = @velocity.length()
  friction = 5.6 + 0.55 * @radius() + drag * speed
  @velocity = @velocity.with_length(max(0.0, speed - friction * tick_seconds))
}

// The snow that a ball gathers was lying still, so the ball slows to bring it along.
pub fn Ball.share_momentum(edit self, before: Units, after: Units) {
  @velocity = @velocity * ((F64(before) + extra_inertia) / (F64(after) + extra_inertia))
}

fn Ball.bounce_off(edit self, tree: Vector) {
  away = @position - tree
  overlap = @radius() + trunk_radius - away.length()
  if overlap <= 0.0 { return }
  normal = away.with_length(1.0)
  @position += normal * overlap
  @velocity -= normal * (min(0.0, @velocity.dot(normal)) * (1.0 + bounciness))
}

fn Ball.stay_on_hill(edit self) {
  x = @position.x.clamp(@radius(), grid.width - @radius())
  y = @position.y.clamp(0.0, grid.length - @radius())
  if x != @position.x {
    @velocity.x = @velocity.x.copysign(x - @position.x) * bounciness
  }

  if y != @position.y {
    @velocity.y = @velocity.y.copysign(y - @position.y) * bounciness
  }

  @position = Vector(x, y)
}

// Parts two balls that overlap. The lighter one gives way more, and no snow passes between them.
pub fn collide(edit first: Ball, edit second: Ball) {
  claim first.width == old first.width and second.width == old second.width

  between = second.position - first.position
  overlap = first.radius() + second.radius() - between.length()
  if overlap <= 0.0 or not (first.is_moving() or second.is_moving()) { return }

  normal = between.with_length(1.0)
  impact = max(0.0, (first.velocity - second.velocity).dot(normal)) * (1.0 + bounciness)
  first_share = first.weight() / (first.weight() + second.weight())
  first.shove(normal * (first_share - 1.0), overlap, impact)
  second.shove(normal * first_share, overlap, impact)
}

fn Ball.weight(self) -> F64 { @radius().powi(3) }

// A ball that has settled stays put, unless it's hit hard enough to roll again.
fn Ball.shove(edit self, direction: Vector, distance: F64, speed: F64) {
  if direction.length() * speed >= creeping_speed { @creeping_ticks = 0 }
  if not @is_moving() { return }
  @position += direction * distance
  @velocity += direction * speed
}
