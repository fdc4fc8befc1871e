// The hill with nothing on it, kept in layers so that a frame only has to stack them.
import browser
import ../rules/game { Game }
import ./camera
import ./mounds { draw_mounds }
import ./pen { Pen, new_layer }
import ./scenery { draw_grass, draw_woods }
import ./snow_cover { SnowCover }

pub type Landscape { pub readonly hill_name: Text, grass: Pen, snow: SnowCover, woods: Pen }

// The layers of line work get more pixels on a wider canvas, so that they stay sharp.
pub fn Landscape.new(game: Game, canvas_width: Int) -> Landscape {
  sharpness = max(1.0, F64(canvas_width) / camera.width)
  (grass, woods) = (sharp_layer(sharpness), sharp_layer(sharpness))
  draw_grass(grass, camera.ridge_y - 4.0, 9000)
  draw_mounds(grass, game.hill, :grass)

  // The snow's own layer is repainted as it goes, so its mounds are drawn on the one above.
  draw_mounds(woods, game.hill, :snow)
  draw_woods(woods, game.hill)
  Landscape {
    hill_name: game.hill.name,
    grass,
    snow: SnowCover(game.hill, game.snow.ground),
    woods,
  }
}

fn sharp_layer(sharpness: F64) -> Pen {
  layer = new_layer(camera.width * sharpness, camera.height * sharpness)
  layer.scale(sharpness, sharpness)
  layer
}

pub fn Landscape.layers(self) -> List<Pen> { [@grass, @snow.layer, @woods] }

pub fn Landscape.update(edit self, game: Game, front: Int) {
  @snow.update(game.hill, game.snow.ground, front)
}

pub fn Landscape.draw(self, pen: Pen) {
  pen.draw_image(@grass.canvas, 0, 0, camera.width, camera.height)
  @snow.draw(pen)
  pen.draw_image(@woods.canvas, 0, 0, camera.width, camera.height)
}
