// The canvas, and the loop that paints it.
import browser
import ./dragging
import ./picture/ball_marks { BallMarks }
import ./picture/camera
import ./picture/landscape { Landscape }
import ./picture/pen { Pen }
import ./picture/portrait { draw_portrait }
import ./picture/scene { Scene }
import ./play
import ./rules/grid
import ./rules/trace { Trace }
import ./rules/vector { Vector }
import ./timing

// A hidden tab gets no frames, so a longer gap than this counts as this long.
const longest_frame_seconds = 0.25

// The canvas's width on the screen. Words stay large enough to read when that's small.
var shown_width = 1000
live text_size = max(15.0, 10.0 * camera.width / F64(max(1, @shown_width)))

// Keeping the tags apart is too slow to do at every frame.
live ball_marks = BallMarks(play.attempt.game, play.attempt.trace, @text_size)

// The landscape's layers are painted once, and the browser wipes them when it resets its graphics.
var layers: List<Pen> = []
var is_wiped = false

task notice_wiping {
  restart on @layers

  for layer in @layers { layer.canvas.on_contextrestored(_ => @is_wiped = true) }
}

pub view Stage() {
  <canvas
    role="img"
    aria-label={
      subject(play.is_over, play.planned is not none) + trace_in_words(play.attempt.trace)
    }
    class.portrait={play.is_over}
    on.mount={await animate(element)}
    on.pointerdown={if event.button == 0 { dragging.start(event.id, point_of(event)) }}
    on.pointermove={dragging.move(event.id, point_of(event))}
    on.pointerup={dragging.let_go(event.id)}
    on.pointercancel={dragging.call_off()}
  ></canvas>
}

table subject(is_over: Bool, has_snowman: Bool) -> Str {
  false | _     => "A snowy hill"
  true  | true  => "The snowman, in a green meadow at sunset"
  true  | false => "A puddle, in a green meadow at sunset"
}

fn trace_in_words(trace: Trace?) -> Text {
  shown = trace else return ""
  side = if shown.is_within_reach { "in" } else { "out of" }
  ", with the trace of a throw that ended at {shown.ball.width} cm, {side} the ring"
}

fn point_of(event: PointerEvent) -> Vector {
  Vector(event.x, event.y) * (camera.width / event.width)
}

fn animate(canvas: HTMLCanvasElement) {
  pen = canvas.get_context("2d") else return
  fit(canvas, pen)
  var landscape = paint_landscape(canvas), warmth = 0.0
  var last_frame = await Window.next_frame()
  loop {
    if @is_wiped or landscape.hill_name != play.attempt.game.hill.name {
      landscape = paint_landscape(canvas)
    }

    landscape.update(play.attempt.game, (grid.width * (timing.gust else 1.0)).to_int_clamped())
    fit(canvas, pen)
    @shown_width = canvas.client_width
    if play.is_over {
      draw_portrait(pen, play.planned, timing.seconds_since_end)
    } else {
      draw_scene(pen, landscape, warmth, last_frame / 1000.0)
    }

    now = await Window.next_frame()
    seconds = min((now - last_frame) / 1000.0, longest_frame_seconds)
    last_frame = now
    timing.advance(seconds)
    thrown = F64(play.attempt.game.balls.size) / F64(play.attempt.game.hill.throws)
    warmth += (thrown - warmth) * seconds
  }
}

fn paint_landscape(canvas: HTMLCanvasElement) -> Landscape {
  landscape = Landscape(play.attempt.game, canvas.width)
  @layers = landscape.layers()
  @is_wiped = false
  landscape
}

// Gives the canvas a pixel for each of the screen's, and scales the pen to the picture's units.
fn fit(canvas: HTMLCanvasElement, pen: Pen) {
  width = (F64(canvas.client_width) * window.device_pixel_ratio).to_int_clamped(1, 2000)
  height = (F64(width) * camera.height / camera.width).to_int_clamped(low: 1)
  if canvas.width != width or canvas.height != height {
    canvas.width = width
    canvas.height = height
  }

  pen.set_transform(F64(width) / camera.width, 0, 0, F64(height) / camera.height, 0, 0)
}

fn draw_scene(pen: Pen, landscape: Landscape, warmth: F64, seconds: F64) {
  scene = Scene {
    attempt: play.attempt,
    landscape,
    ball_marks: @ball_marks,
    aim: play.aim,
    path: play.path,
    drag: dragging.drag,
    gust: timing.gust,
    can_build: play.can_build,
    warmth,
    seconds,
    text_size: @text_size,
  }

  scene.draw(pen)
}
