import browser
import ./picture/camera
import ./picture/landscape { Landscape }
import ./picture/sky { draw_sky }
import ./rules/game { Game }
import ./rules/hills { hills }

fn paint(canvas: HTMLCanvasElement) {
  pen = canvas.get_context("2d") else return
  draw_sky(pen, camera.ridge_y, 0.0, 0.0)
  Landscape(Game(hills[0])).draw(pen)
}

view Page() {
  <canvas
    width="1000"
    height="880"
    role="img"
    aria-label="A snowy hill"
    on.mount={paint(element)}
  ></canvas>
}
