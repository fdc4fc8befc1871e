// A picture of the snowman to keep.
import browser
import ../rules/snowman { Snowman }
import ./camera
import ./pen { new_layer }
import ./portrait { draw_portrait }
import ./snowman_figure { seconds_to_build }

const sharpness = 1.5

pub fn postcard(snowman: Snowman, hill_name: Str) -> File? {
  // It shows the snowman once building is over, whatever the page is showing.
  claim before draw_portrait(_, _, age) { age >= seconds_to_build }

  pen = new_layer(camera.width * sharpness, camera.height * sharpness)
  pen.scale(sharpness, sharpness)
  draw_portrait(pen, snowman, seconds_to_build + 1.0)
  pen.fill_style = "white"
  pen.font = "bold 34px Georgia, serif"
  pen.fill_text("The Last Snowman", 32, 56)
  pen.font = "20px Georgia, serif"
  pen.fill_text("{hill_name}, {snowman.height()} cm  {"★".repeat(snowman.stars())}", 32, 88)
  png = try await pen.canvas.blob("image/png")
  File([png], "the-last-snowman.png", type: "image/png")
}
