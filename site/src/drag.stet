// How a drag on the picture becomes a throw. Points are in the picture's units.
import ./picture/camera
import ./rules/aim { Aim, place_nearest, widest_angle }
import ./rules/grid
import ./rules/vector { Vector }

// A shorter drag only moves the thrower, so going back to the start calls a throw off.
const shortest_pull = 30.0
const pull_per_push = 3.0

// `earlier` is the aim to go back to if the drag is interrupted.
pub data Drag { pointer: Int, from: Vector, to: Vector, earlier: Aim }

pub fn Drag.is_throw(self) -> Bool { @to.y > @from.y and @from.distance_to(@to) >= shortest_pull }

pub fn Drag.aim(self) -> Aim {
  scale = camera.scale_at(@earlier.start().y)
  place = place_nearest(grid.width / 2.0 + (@from.x - camera.width / 2.0) / scale)
  if not @is_throw() { return Aim { ..@earlier, place } }

  pull = @to - @from
  degrees = (pull.x / scale).atan2(pull.y / camera.row_height).to_degrees()
  Aim {
    ..@earlier,
    place,
    angle: degrees.round().to_int_clamped(-widest_angle, widest_angle),
    push: ((pull.length() - shortest_pull) / pull_per_push).round().to_int_clamped(0, 100),
  }
}
