import ./samples { finds_of, smooth_hill }

expect describe([]) == "nothing but snow"
expect describe(finds_of([:leaf, :hat, :leaf, :coal])) == "1 hat, 1 lump of coal, 2 leaves"

test "a hill has one of each keepsake, and is strewn the same way every time" {
  finds = strew(smooth_hill())
  for kind in keepsakes { expect finds.count(find => find.kind == kind) == 1 }
  expect finds == strew(smooth_hill())
}
