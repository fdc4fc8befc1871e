fn within_reach(widths: [Int]) -> List<Offer> {
  widths.map(width => Offer { width, is_within_reach: true })
}

expect shape_of(100, 75, 50) == 100
expect shape_of(100, 80, 43) == 88
expect shape_of(120, 91, 60) == 99
expect shape_of(60, 60, 60) == 25
expect shape_of(100, 65, 50) == 90 and shape_of(100, 75, 40) == 90
expect shape_of(200, 20, 20) == 0 and shape_of(0, 0, 0) == 0

test "the balls are stacked by size, whatever order they came in" {
  expect best_trio(within_reach([50, 100, 75])) == Trio { base: 1, body: 2, head: 0 }
}

test "a better shape wins over the biggest balls" {
  expect best_trio(within_reach([130, 80, 60, 40])) == Trio { base: 1, body: 2, head: 3 }
}

test "of two perfect trios, the taller is built" {
  expect best_trio(within_reach([40, 30, 20, 100, 75, 50])) == Trio { base: 3, body: 4, head: 5 }
  expect best_trio(within_reach([100, 75, 50, 40, 30, 20])) == Trio { base: 0, body: 1, head: 2 }
}

test "of two perfect trios, the smaller is built only if it has all three keepsakes" {
  var offers = within_reach([100, 75, 50, 40, 30, 20])
  offers[3].carried = [:carrot]
  offers[4].carried = [:scarf]
  expect best_trio(offers) == Trio { base: 0, body: 1, head: 2 }
  offers[5].carried = [:hat]
  expect best_trio(offers) == Trio { base: 3, body: 4, head: 5 }
}

test "a trio that's a hair nearer is built, even if that costs a star" {
  var offers = within_reach([200, 150, 102, 99])
  offers[2].carried = keepsakes
  expect best_trio(offers) == Trio { base: 0, body: 1, head: 3 }
}

test "of balls of one width, the earlier is taken unless the later earns a star" {
  var offers = within_reach([50, 75, 100, 100, 75, 50])
  offers[5].carried = [:hat, :scarf, :coal]
  expect best_trio(offers) == Trio { base: 2, body: 1, head: 0 }
  offers[4].carried = [:carrot]
  expect best_trio(offers) == Trio { base: 2, body: 4, head: 5 }
}

test "of trios that score the same whole percentage, the one that's a hair nearer is built" {
  expect best_trio(within_reach([200, 150, 99, 102])) == Trio { base: 0, body: 1, head: 2 }
  expect best_trio(within_reach([200, 150, 102, 99])) == Trio { base: 0, body: 1, head: 3 }
}

test "a perfect ball that's out of reach is passed over" {
  var offers = within_reach([100, 75, 50, 60])
  offers[2].is_within_reach = false
  expect best_trio(offers) == Trio { base: 0, body: 1, head: 3 }
}

test "a ball may go on one of its own size" {
  expect best_trio(within_reach([80, 80, 40])) == Trio { base: 0, body: 1, head: 2 }
}

test "there's no snowman without three suitable balls" {
  expect best_trio([]) is none
  expect best_trio(within_reach([100, 75])) is none
  expect best_trio(within_reach([40, 30, 19])) is none
  expect best_trio(within_reach([40, 30, 20])) is not none
  expect best_trio(within_reach([100, 100, 76])) is none
  expect best_trio(within_reach([100, 100, 75])) is not none
}
