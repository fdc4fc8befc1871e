// Where the hill appears in the picture. The camera looks up at it from the meadow.
import ../rules/grid
import ../rules/hill { Hill }
import ../rules/vector { Vector }

// The picture's size in its own units, whatever size it's shown at.
pub const width = 1000.0
pub const height = 880.0

pub const ridge_y = 200.0
pub const row_height = 3.9

// How wide a cell looks, this far down the hill.
pub fn scale_at(y: F64) -> F64 { 4.5 + 1.7 * y / grid.length }

pub fn to_picture(hill: Hill, position: Vector) -> Vector {
  scale = scale_at(position.y)
  Vector(
    width / 2.0 + (position.x - grid.width / 2.0) * scale,
    ridge_y + position.y * row_height - hill.relief(position) * scale,
  )
}

// The relief depends on the answer, so this closes in on it.
pub fn to_hill(hill: Hill, point: Vector) -> Vector {
  var position = level_position(point.x, point.y)
  for _ in 0..4 {
    position = level_position(point.x, point.y + hill.relief(position) * scale_at(position.y))
  }

  position
}

fn level_position(x: F64, y: F64) -> Vector {
  down = (y - ridge_y) / row_height
  Vector(grid.width / 2.0 + (x - width / 2.0) / scale_at(down), down)
}
