import ./samples { smooth_hill }

test "snow covers the whole hill, and lies deeper in a drift" {
  depths = Hill { ..smooth_hill(), drifts: [Patch(40.0, 40.0, 30.0, 8.0)] }.snowfall()
  expect depths.all(depth => depth >= 4)
  expect depths[grid.cell_at(Vector(40.0, 40.0))] >= 12
  expect depths[grid.cell_at(Vector(120.0, 40.0))] <= 6
}

test "the sun shines only on its patches" {
  sun = Hill { ..smooth_hill(), sun: [Patch(40.0, 40.0, 30.0, 2.0)] }.sun_map()
  expect 18 <= sun[grid.cell_at(Vector(40.0, 40.0))] <= 20
  expect sun[grid.cell_at(Vector(80.0, 40.0))] == 0

  // A patch's edge is ragged by a few cells.
  for cell, strength in sun {
    distance = grid.center_of(cell).distance_to(Vector(40.0, 40.0))
    if distance < 20.0 { expect strength > 0 }
    if distance > 34.0 { expect strength == 0 }
  }
}

test "the ground rises away from the site, and toward the sides" {
  hill = smooth_hill()
  expect hill.rise(Vector(95.0, 143.0)).x > 0.0 and hill.rise(Vector(80.0, 160.0)).y > 0.0
  expect hill.rise(Vector(5.0, 50.0)).x < 0.0 and hill.rise(Vector(155.0, 50.0)).x > 0.0
}
