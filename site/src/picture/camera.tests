import ../rules/hills { hills }

test "the ground is painted just where the balls on it are drawn" {
  hill = hills[each(0..hills.size)]
  for cell in 0..grid.cell_count by 7 {
    position = grid.center_of(cell)
    expect to_hill(hill, to_picture(hill, position)).distance_to(position) < 0.25
  }
}
