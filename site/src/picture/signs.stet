// The signs that name the parts of the hill, for someone who hasn't thrown yet.
import ../rules/hill { Hill, Patch }
import ../rules/vector { Vector }
import ./camera { to_picture }
import ./pen { Pen }
import ./pill { draw_label }

pub fn draw_signs(pen: Pen, hill: Hill, text_size: F64) {
  for (words, position) in signs_of(hill) {
    draw_label(pen, words, to_picture(hill, position), text_size, "rgb(39 56 110 / 0.68)")
  }
}

pub fn signs_of(hill: Hill) -> List<(Text, Vector)> {
  var signs: List<(Text, Vector)> = [("stop here", hill.site)]
  if hill.drifts.first() is some(drift) {
    signs.push(("deep drift", off_mounds(hill, drift, Vector(0.0, 18.0), Vector(5.0, -5.0))))
  }

  if hill.sun.first() is some(patch) {
    signs.push(("melts in the sun", off_mounds(hill, patch, Vector(0.0, 16.0), Vector(4.0, 36.0))))
  }

  if hill.mounds.first() is some(mound) { signs.push(("mound", mound.center + Vector(0.0, 10.0))) }
  signs
}

// A patch's sign is at the `usual` offset from its center, unless it would hide a mound there.
fn off_mounds(hill: Hill, patch: Patch, usual: Vector, other: Vector) -> Vector {
  is_clear =
    hill.mounds.all(mound => mound.center.distance_to(patch.center + usual) > 1.5 * mound.radius)
  patch.center + if is_clear { usual } else { other }
}
