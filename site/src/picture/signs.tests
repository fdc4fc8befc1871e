import ../rules/hills { hills }

test "one mound is labeled on each hill that has any, and no other sign is on a mound" {
  hill = hills[each(0..hills.size)]
  on_mounds = signs_of(hill).filter(((_, position)) => {
    hill.mounds.any(mound => mound.center.distance_to(position) < mound.radius)
  })

  expected: List<Text> = if hill.mounds.is_empty() { [] } else { ["mound"] }
  expect on_mounds.map(((words, _)) => words) == expected
  expect signs_of(hill).size == 3 + expected.size
}
