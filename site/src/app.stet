import browser
import ./picture/camera
import ./picture/hillside { draw_figures, draw_ground_things }
import ./rules/aim { Aim }
import ./picture/landscape { Landscape }
import ./picture/sky { draw_sky }
import ./rules/game { Game }
import ./rules/hills { hills }

fn paint(canvas: HTMLCanvasElement) {
  pen = canvas.get_context("2d") else return
  draw_sky(pen, camera.ridge_y, 0.0, 0.0)
  game = Game(hills[0])
  Landscape(game).draw(pen)
  draw_ground_things(pen, game, 0.0)
  draw_figures(pen, game, Aim {}, 0.0)
}

view Page() {
  <canvas
    width="1000"
    height="880"
    role="img"
    aria-label="A snowy hill"
    on.mount={paint(element)}
  ></canvas>
}
