import ./samples { snowman_with }

fn spots(snowman: Snowman) -> List<Spot> { trimmings_of(snowman).map(trimming => trimming.spot) }

expect spots(snowman_with([], [], [])).is_empty()

test "a keepsake is worn, whichever ball brought it" {
  expect spots(snowman_with([:hat], [:carrot], [:scarf])) == [:crown, :nose, :neck]
}

test "leaves stay in the ball that picked them up" {
  expect spots(snowman_with([:leaf], [:leaf], [:leaf]))
    == [:stuck(:base), :stuck(:body), :stuck(:head)]
}

test "coal makes eyes and then buttons, twigs make arms, and spares stay stuck" {
  expect spots(snowman_with([:coal], [:coal, :coal, :coal, :coal, :coal], []))
    == [:eye(:left), :eye(:right), :button(0), :button(1), :button(2), :stuck(:body)]
  expect spots(snowman_with([:twig], [:twig], [:twig]))
    == [:arm(:left), :arm(:right), :stuck(:head)]
}
