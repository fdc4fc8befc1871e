import ../rules/hills { hills }
import ../rules/samples { HillNumber }

type Degrees = Int where 0 <= it < 360

// How far a ball rests beyond the ring's edge, from the middle of the ring to well outside it.
type Millimeters = Int where -1700 <= it <= 3000

test "a dot is wholly on its ball's side of the edge, and moves only to clear it" (
  number: HillNumber,
  bearing: Degrees,
  beyond: Millimeters,
  is_on_phone: Bool,
) {
  (hill, radius) = (hills[number], if is_on_phone { 13.0 } else { 6.0 })
  position = hill.site + heading(bearing) * (17.0 + F64(beyond) / 100.0)
  dot = dot_at(hill, position, beyond <= 0, radius)
  for degrees in 0..360 by 15 {
    under_rim = camera.to_hill(hill, dot.center + heading(degrees) * radius)
    expect (under_rim.distance_to(hill.site) <= 17.0) == (beyond <= 0)
  }

  moved = dot.center.distance_to(to_picture(hill, position))
  expect moved <= if beyond.abs() > 500 { 0.0 } else { radius + 2.0 }
}

fn heading(degrees: Int) -> Vector {
  angle = F64(degrees).to_radians()
  Vector(angle.cos(), angle.sin())
}
