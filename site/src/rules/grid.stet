// The hillside is a grid of cells, each 10 cm square, and positions on it are measured in cells.
// x runs from left to right, and y runs from the ridge down to the meadow.
import ./vector { Vector }

pub const columns = 160
pub const rows = 170
pub const cell_count = columns * rows

pub const width = F64(columns)
pub const length = F64(rows)
pub const centimeters_per_cell = 10.0

// A position that's off the grid gets the nearest cell.
pub fn cell_at(position: Vector) -> Int {
  claim 0 <= result < cell_count

  row_at(position.y) * columns + column_at(position.x)
}

pub fn center_of(cell: Int) -> Vector {
  Vector(F64(cell % columns) + 0.5, F64(cell / columns) + 0.5)
}

// The cells whose centers are within `radius` of a position.
pub fn cells_near(position: Vector, radius: F64) -> List<Int> {
  claim result.all_distinct(cell => cell)
  claim every cell in result {
    0 <= cell < cell_count and center_of(cell).distance_to(position) <= radius
  }

  var cells = List<Int>()
  for row in row_at(position.y - radius)..=row_at(position.y + radius) {
    invariant cells.all_distinct(cell => cell)
    invariant every cell in cells {
      0 <= cell < row * columns and center_of(cell).distance_to(position) <= radius
    }

    for column in column_at(position.x - radius)..=column_at(position.x + radius) {
      invariant cells.all_distinct(cell => cell)
      invariant every cell in cells {
        0 <= cell < row * columns + column and center_of(cell).distance_to(position) <= radius
      }

      cell = row * columns + column
      if center_of(cell).distance_to(position) <= radius { cells.push(cell) }
    }
  }

  cells
}

// The same cells, from the nearest to the furthest.
pub fn cells_outward(position: Vector, radius: F64) -> List<Int> {
  claim is_permutation(result, cells_near(position, radius))
  claim every later in 0..result.size {
    every earlier in 0..later {
      center_of(result[earlier]).distance_to(position)
        <= center_of(result[later]).distance_to(position)
    }
  }

  cells_near(position, radius).sorted_by(cell => center_of(cell).distance_to(position))
}

fn column_at(x: F64) -> Int { x.to_int_clamped(0, columns - 1) }
fn row_at(y: F64) -> Int { y.to_int_clamped(0, rows - 1) }

expect cell_at(Vector(3.9, 1.2)) == 163 and center_of(163) == Vector(3.5, 1.5)
expect cells_near(Vector(3.5, 1.5), 1.0) == [3, 162, 163, 164, 323]
expect cells_near(Vector(0.5, 1.5), 1.0) == [0, 160, 161, 320]

// This is in quarters of a cell, and goes a little beyond the grid.
type Quarters = Int where -20 <= it <= 700

test "cells_near finds the same cells as a search of the whole grid" (
  x: Quarters,
  y: Quarters,
  size: u8,
) {
  (position, radius) = (Vector(F64(x), F64(y)) / 4.0, F64(size) / 16.0)
  all_cells = List.filled_by(cell_count, cell => cell)
  expect cells_near(position, radius)
    == all_cells.filter(cell => center_of(cell).distance_to(position) <= radius)
}
