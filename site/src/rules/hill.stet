// The lie of the land: its bumps, its first snow and where the sun falls. None of it changes in
// play.
import extra/perlin
import ./grid
import ./snow { Units }
import ./vector { Vector }

// The builder can lift a ball whose center stops within this many cells of the site.
pub const reach = 17.0

expect 2.0 * reach * grid.centimeters_per_cell == 340.0

pub const trunk_radius = 2.0

// A feature that's strongest at its center, and fades to nothing at its edge. It reaches `stretch`
// times as far down the hill as across it.
pub data Patch { center: Vector, radius: F64, strength: F64, stretch: F64 = 1.0 }

pub fn Patch.new(x: F64, y: F64, radius: F64, strength: F64) -> Patch {
  Patch { center: Vector(x, y), radius, strength }
}

// A patch that's long enough for a ball to spend most of its run there.
pub fn streak(x: F64, y: F64, radius: F64, strength: F64) -> Patch {
  Patch { ..Patch(x, y, radius, strength), stretch: 2.0 }
}

fn Patch.strength_at(self, position: Vector) -> F64 {
  offset = position - @center
  @strength * ramp(Vector(offset.x, offset.y / @stretch).length(), @radius, 0.0)
}

pub data Hill {
  name: Text,
  advice: Text,
  seed: u64,
  // How many balls there's time for before the warm wind arrives.
  throws: Int,
  // Where the snowman is to stand.
  site: Vector,
  bumpiness: F64,
  // A mound's strength is its height in cells, a drift's is its extra units of snow, and a sunny
  // patch's is the units that it melts from a cell between two throws.
  mounds: List<Patch> = [],
  drifts: List<Patch> = [],
  sun: List<Patch> = [],
  trees: List<Vector> = [],
  carrot: Vector,
  scarf: Vector,
  hat: Vector,
}

// Rises smoothly from 0 to 1 as `value` goes from `start` to `end`.
pub fn ramp(value: F64, start: F64, end: F64) -> F64 {
  part = ((value - start) / (end - start)).clamp(0.0, 1.0)
  part * part * (3.0 - 2.0 * part)
}

// How far the ground stands above an even slope. It banks up at the sides, and dips at the site.
pub fn Hill.relief(self, position: Vector) -> F64 {
  bumps = @noise(position, 44.0) * @bumpiness * ramp(position.y, 140.0, 100.0)
  banks = 5.0 * ramp((position.x - grid.width / 2.0).abs(), 52.0, 95.0)
  hollow = Patch { center: @site, radius: 44.0, strength: -3.2 }
  bumps + banks + hollow.strength_at(position) + total_strength(@mounds, position)
}

// The way that the relief rises, and how steeply.
pub fn Hill.rise(self, position: Vector) -> Vector {
  (across, down) = (Vector(0.5, 0.0), Vector(0.0, 0.5))
  Vector(
    @relief(position + across) - @relief(position - across),
    @relief(position + down) - @relief(position - down),
  )
}

// The depth of each cell before the first throw.
pub fn Hill.snowfall(self) -> List<Units> {
  List.filled_by(grid.cell_count, cell => @first_depth(grid.center_of(cell)))
}

fn Hill.first_depth(self, position: Vector) -> Units {
  depth = 5.5 + @noise(position, 30.0) + total_strength(@drifts, @ragged(position))
  depth.to_int_clamped(low: 0)
}

// The woods shade the ridge, so that the thrower's snow doesn't melt.
pub fn Hill.sunshine(self, position: Vector) -> F64 {
  spot = @ragged(position)
  total_strength(@sun, spot) * ramp(spot.y, 7.0, 22.0)
}

// The sun's strength on each cell, in tenths of a unit for each thaw.
pub fn Hill.sun_map(self) -> List<Units> {
  List.filled_by(grid.cell_count, cell => tenths(@sunshine(grid.center_of(cell))))
}

fn tenths(units: F64) -> Units { (units * 10.0).to_int_clamped(low: 0) }

fn total_strength(patches: [Patch], position: Vector) -> F64 {
  patches.sum(patch => patch.strength_at(position))
}

// Shifts a position a little, so that patches don't look like circles.
fn Hill.ragged(self, position: Vector) -> Vector {
  position + Vector(@noise(position, 31.0), @noise(position, 23.0)) * 4.0
}

fn Hill.noise(self, position: Vector, grid_spacing: F64) -> F64 {
  perlin.Noise { grid_spacing, seed: @seed }.sample(position.x, position.y)
}
