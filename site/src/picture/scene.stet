// The order in which the hill is drawn during play, from the sky to the marks on top.
import ../drag { Drag }
import ../rules/aim { Aim }
import ../rules/attempt { Attempt }
import ../rules/vector { Vector }
import ./aiming { draw_drag, draw_path }
import ./ball_marks { BallMarks }
import ./camera
import ./hillside { draw_ground_things, draw_uprights }
import ./landscape { Landscape }
import ./pen { Pen }
import ./signs { draw_signs }
import ./sky { draw_sky }
import ./tracing { draw_trace_end, draw_trace_path }
import ./weather { draw_gust, draw_sunbeams }

// All that one frame shows. The larger parts are borrowed, so that no frame copies them. `warmth`
// goes from 0 to 1 as the throws are used, and `seconds` is the clock for whatever keeps moving.
pub data Scene {
  attempt: read Attempt,
  landscape: read Landscape,
  ball_marks: read BallMarks,
  aim: Aim,
  path: [Vector],
  drag: Drag?,
  gust: F64?,
  can_build: Bool,
  warmth: F64,
  seconds: F64,
  text_size: F64,
}

pub fn Scene.draw(self, pen: Pen) {
  game = @attempt.game
  draw_sky(pen, camera.ridge_y, @warmth, @seconds)
  @landscape.draw(pen)
  draw_sunbeams(pen, game.hill, @warmth, @seconds)
  if @attempt.trace is some(trace) { draw_trace_path(pen, game.hill, trace, @text_size) }
  draw_path(pen, game.hill, @path)
  draw_ground_things(pen, game, @seconds)

  builder_cheer = if @can_build { 0.8 + 0.2 * (@seconds * 6.0).sin() } else { 0.0 }
  draw_uprights(pen, game, @aim, builder_cheer)
  if @gust is some(crossed) { draw_gust(pen, crossed) }

  if game.balls.is_empty() { draw_signs(pen, game.hill, @text_size) }
  if @attempt.trace is some(trace) { draw_trace_end(pen, game.hill, trace, @text_size) }
  @ball_marks.draw(pen, game)
  if @drag is some(drag) { draw_drag(pen, drag, @text_size) }
}
