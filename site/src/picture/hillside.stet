// Everything that lies or stands on the hill.
import browser
import ../rules/aim { Aim }
import ../rules/finds { Find, keepsakes }
import ../rules/game { Game }
import ../rules/hill { Hill, reach }
import ../rules/vector { Vector }
import ./camera { scale_at, to_picture }
import ./pen { Pen, oval, placed }
import ./people { Child, draw_child }
import ./ring { draw_ring }
import ./scenery { draw_fir }
import ./snowball { draw_ball, draw_next_ball }
import ./things { draw_loose }

// Whatever stands up from the ground, and so can hide what's behind it.
type Upright = tree | child(Child, cheer: F64) | ball(Int) | next_ball

// The builder's ring and the loose finds, which are all flat on the ground.
pub fn draw_ground_things(pen: Pen, game: Game, seconds: F64) {
  draw_ring(pen, game.hill)
  for find in game.finds {
    if find.carrier is none { draw_lying(pen, game.hill, find, seconds) }
  }
}

fn draw_lying(pen: Pen, hill: Hill, find: Find, seconds: F64) {
  (point, scale) = (to_picture(hill, find.position), scale_at(find.position.y))
  if not keepsakes.has(find.kind) { return draw_loose(pen, find, point, 1.15 * scale) }
  halo = scale * (5.2 + 0.4 * (seconds * 2.5).sin())
  oval(pen, "rgb(255 190 70 / 0.45)", point.x, point.y, halo + 3.0, halo * 0.8 + 3.0)
  oval(pen, "rgb(255 255 255 / 0.75)", point.x, point.y, halo, halo * 0.8)
  draw_loose(pen, find, point, 2.9 * scale)
}

// The trees, children and balls, from the furthest to the nearest.
pub fn draw_uprights(pen: Pen, game: Game, aim: Aim, builder_cheer: F64) {
  var uprights = game.hill.trees.map(tree => (tree, Upright.tree))
  uprights.push(
    (aim.start() + Vector(0.0, -1.5), :child(:thrower, if game.is_rolling() { 0.9 } else { 0.1 }))
  )
  uprights.push((game.hill.site + Vector(reach + 6.0, 6.0), :child(:builder, builder_cheer)))
  for i, ball in game.balls { uprights.push((ball.position, :ball(i))) }
  if game.can_throw() { uprights.push((aim.start(), :next_ball)) }

  for (position, upright) in uprights.sorted_by(((position, _)) => position.y) {
    placed(pen, to_picture(game.hill, position), scale_at(position.y), () => match upright {
      :tree => draw_fir(pen)
      :child(child, cheer) => draw_child(pen, child, cheer)
      :ball(i) => draw_ball(pen, game.balls[i], game.carried_by(i))
      :next_ball => draw_next_ball(pen, aim, game.has_snow_for(aim))
    })
  }
}
