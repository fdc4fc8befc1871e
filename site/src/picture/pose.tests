import ../rules/finds { Kind }
import ../rules/samples { snowman_with }

test "the balls are drawn to scale, with the largest at the bottom" {
  pose = Pose(snowman_with([], [], []))
  expect pose.base.center.y > pose.body.center.y > pose.head.center.y
  expect (pose.body.radius / pose.base.radius).is_near(0.75, 1e-9)
  expect (pose.head.radius / pose.base.radius).is_near(0.5, 1e-9)
}

test "even in a heap of leaves, each has a place of its own on its own ball" {
  heap = List.filled(25, Kind.leaf)
  snowman = snowman_with(heap, heap, heap)
  placed = arrange(snowman)
  expect placed.size == 75
  for i, (_, point) in placed {
    circle = Pose(snowman).circle(Part.all[i / 25])
    expect point.distance_to(circle.center) < circle.radius
    expect placed[..i].all(((_, other)) => other.distance_to(point) > 2.0)
  }
}
