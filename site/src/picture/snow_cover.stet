// Paints the snow on the ground, pixel by pixel, on a layer that lets the grass show through.
// That's too slow to do at every frame, so only the tiles whose snow has changed are painted again.
import browser
import ../rules/grid
import ../rules/hill { Hill }
import ../rules/snow { Units }
import ../rules/vector { Vector }
import ./camera
import ./pen { Pen, new_layer }
import ./snow_shading { Spot, paint_tile, survey, tile_size }

// The highest bank on the ridge is below this row of tiles.
const first_row = 19
const tile_columns = 125
const tile_rows = 110

expect F64(tile_columns * tile_size) == camera.width and F64(tile_rows * tile_size) == camera.height

// `corners` has a spot for each corner of a tile, and `shown` has the depths that are painted now.
pub type SnowCover { pub readonly layer: Pen, corners: List<Spot>, shown: List<Units> }

pub fn SnowCover.new(hill: Hill, ground: [Units]) -> SnowCover {
  var corners = List<Spot>()
  for row in first_row..=tile_rows {
    for column in 0..=tile_columns {
      corners.push(survey(hill, Vector(F64(column * tile_size), F64(row * tile_size))))
    }
  }

  cover = SnowCover { layer: new_layer(camera.width, camera.height), corners, shown: ground }
  for row in first_row..tile_rows { cover.paint(row, 0, tile_columns - 1) }
  cover
}

// Catches up with the ground, in all the columns of cells before `front`.
pub fn SnowCover.update(edit self, hill: Hill, ground: [Units], front: Int) {
  // For each row of tiles, the first and last that need paint.
  var stale = Map<Int, (Int, Int)>()
  for cell, depth in ground {
    if @shown[cell] == depth or cell % grid.columns >= front { continue }
    @shown[cell] = depth
    mark_around(edit stale, camera.to_picture(hill, grid.center_of(cell)))
  }

  for row, (first, last) in stale { @paint(row, first, last) }
}

// A cell blends into its neighbors, so it shows a little way beyond its own tile.
fn mark_around(edit stale: Map<Int, (Int, Int)>, point: Vector) {
  tile = point / F64(tile_size)
  left = (tile.x - 1.5).to_int_clamped(0, tile_columns - 1)
  right = (tile.x + 1.5).to_int_clamped(0, tile_columns - 1)
  top = (tile.y - 1.5).to_int_clamped(first_row, tile_rows - 1)
  bottom = (tile.y + 1.5).to_int_clamped(first_row, tile_rows - 1)
  for row in top..=bottom {
    (first, last) = stale.get(row) else (left, right)
    stale[row] = (min(first, left), max(last, right))
  }
}

fn SnowCover.paint(self, row: Int, first: Int, last: Int) {
  strip = @layer.create_image_data((last - first + 1) * tile_size, tile_size)
  strip.data.update((edit pixels) => {
    for column in first..=last {
      above = (row - first_row) * (tile_columns + 1) + column
      below = above + tile_columns + 1
      corners = [@corners[above], @corners[above + 1], @corners[below], @corners[below + 1]]
      paint_tile(edit pixels, column - first, corners, @shown)
    }
  })

  @layer.put_image_data(strip, first * tile_size, row * tile_size)
}

pub fn SnowCover.draw(self, pen: Pen) { pen.draw_image(@layer.canvas, 0, 0) }
