test "a new ball's snow comes off the ground" {
  var snow = Snow([9, 5])
  snow.pack_fistful(1)
  expect snow.ground == [9, 1] and snow.balls == [4] and snow.fallen == 14
}

test "a scraped ball empties each cell in turn, and leaves what it doesn't need" {
  var snow = Snow([9, 5, 0, 7, 3])
  snow.scrape([3, 2, 1, 0, 4], 14)
  expect snow.ground == [7, 0, 0, 0, 3] and snow.balls == [14]
}

test "a cell that one ball has stripped gives the next one nothing" {
  var snow = Snow([8, 7])
  snow.pack_fistful(0)
  snow.pack_fistful(0)
  snow.strip(1, 0)
  snow.strip(1, 1)
  expect snow.ground == [0, 0] and snow.balls == [11, 4]
}

test "a thaw melts no more than is there" {
  var snow = Snow([5, 1, 0, 6])
  snow.thaw([2, 3, 3, 0])
  expect snow.ground == [3, 0, 0, 6] and snow.melted == 3
}
