// How wide a ball of snow is.
import ./aim { BallSize }
import ./snow { Units }

// This makes a fistful 10 cm across.
const cubed_width_per_unit = 250

// A ball's width in whole centimeters, which goes by the cube root of its snow.
pub fn width_of(snow: Units) -> Int {
  claim result >= 0
  claim result * result * result <= snow * cubed_width_per_unit
  claim (result + 1) * (result + 1) * (result + 1) > snow * cubed_width_per_unit

  var width = 0
  while (width + 1) * (width + 1) * (width + 1) <= snow * cubed_width_per_unit { width += 1 }
  width
}

// The fewest units that make a ball of this size.
pub fn units_for(size: BallSize) -> Units {
  claim result >= 1 and width_of(result) == size
  claim every fewer in 0..result { width_of(fewer) < size }

  (size * size * size).ceil_div(cubed_width_per_unit)
}

pub proof fn more_snow_is_never_narrower(less: Units, more: Units) {
  require less <= more
  claim width_of(less) <= width_of(more)
}

expect width_of(4) == 10
expect width_of(3999) == 99 and width_of(4000) == 100
expect [10, 11, 20, 40, 60].map(size => units_for(size)) == [4, 6, 32, 256, 864]
