// Where a new ball's snow comes from.
import ./aim { BallSize, smallest_size }
import ./grid { cells_near, cells_outward }
import ./snow { Snow, Units, fistful }
import ./vector { Vector }
import ./width { units_for }

// How far the thrower will reach for snow, in cells.
const arms_length = 10.0

expect arms_length * grid.centimeters_per_cell == 100.0

// A fistful has to come from one cell, but a bigger ball is scraped from as many as it takes.
pub fn has_enough(snow: Snow, start: Vector, size: BallSize) -> Bool {
  proved require snow.ground.size == grid.cell_count
  claim result == is_to_hand(snow, start, size)

  cells = cells_near(start, arms_length)
  if size == smallest_size { return cells.any(cell => snow.ground[cell] >= fistful) }
  snow.total_on(cells) >= units_for(size)
}

pub fn pack(edit snow: Snow, start: Vector, size: BallSize) {
  proved require snow.ground.size == grid.cell_count and is_to_hand(snow, start, size)
  claim snow.balls == old snow.balls + [units_for(size)]
  claim snow.melted == old snow.melted and snow.fallen == old snow.fallen
  claim snow.ground.size == old snow.ground.size
  claim every cell in 0..grid.cell_count { snow.ground[cell] <= old snow.ground[cell] }
  claim is_from_nearby(snow.ground, old snow.ground, start, size)

  if size == smallest_size {
    deep_cells = cells_near(start, arms_length).filter(cell => snow.ground[cell] >= fistful)
    nearest = deep_cells.min_by(cell => grid.center_of(cell).distance_to(start))
    snow.pack_fistful(nearest else panic("there's a fistful to hand"))
  } else {
    cells = cells_outward(start, arms_length)
    snow.scrape(cells, units_for(size))
    prove every cell in cells { distance(cell, start) <= 10.0 }
    prove every other in cells_near(start, 10.0) { cells.has(other) }
    prove every cell in cells {
      every other in cells {
        if distance(other, start) < distance(cell, start) {
          snow.ground[cell] == old snow.ground[cell] or snow.ground[other] == 0
        }
      }
    }
  }
}

pub spec fn is_to_hand(snow: Snow, start: Vector, size: BallSize) -> Bool {
  if size == 10 {
    any cell in cells_near(start, 10.0) { snow.ground[cell] >= 4 }
  } else {
    cells_near(start, 10.0).sum(cell => snow.ground[cell]) >= units_for(size)
  }
}

// Snow is taken only from within a meter, and nearest first. A fistful comes whole from the nearest
// cell that has one, and a bigger ball passes over no cell that has any snow left.
pub spec fn is_from_nearby(after: [Units], before: [Units], start: Vector, size: BallSize) -> Bool {
  opaque
  every cell in 0..grid.cell_count {
    if after[cell] != before[cell] {
      distance(cell, start) <= 10.0
        and (size > 10 or after[cell] == before[cell] - 4)
        and every other in cells_near(start, 10.0) {
          if distance(other, start) < distance(cell, start) {
            if size == 10 { before[other] < 4 } else { after[other] == 0 }
          }
        }
    }
  }
}

spec fn distance(cell: Int, start: Vector) -> F64 { grid.center_of(cell).distance_to(start) }
