import ./rules/aim { Aim }
import ./rules/hills { hills }
import ./rules/samples { played, smooth_hill }

fn news_after(aims: [Aim]) -> Text { news(played(smooth_hill(), aims)) }

test "the news says where the latest ball stopped, and what it has" {
  expect news_after([Aim {}]).contains("in the ring") and news_after([Aim {}]).contains("1 carrot")
  expect news_after([Aim(0, 0, 50)]).contains("off to the side")
  expect news_after([Aim(50, 0, 80)]).contains("past the ring")
  expect news_after([Aim {}, Aim {}])
    == "Ball 2 stopped in the ring, 10 cm wide, with nothing but snow."
}

test "the builder says why a ball is no use" {
  game = played(smooth_hill(), [Aim {}, Aim {}, Aim(0, 0, 50)])
  expect [0, 1, 2].map(ball => role_of(game, none, ball)) == ["in", "tiny", "out"]
}

test "the builder says when three balls in the ring are too alike" {
  game = played(smooth_hill(), [Aim {}, Aim(10, 25, 55), Aim(90, -25, 50)])
  expect snowman.build(game) is none
  expect wish(game, none).starts_with("These don't suit each other.")
}

test "the builder says so too when the three are small" {
  game = played(hills[0], [Aim(69, -12, 71), Aim(69, -11, 80), Aim(69, -12, 83), Aim(70, -13, 77)])
  expect game.offers().filter(offer => offer.is_usable()).map(offer => offer.width) == [30, 30, 30]
  expect wish(game, none) == "These don't suit each other. Widths of 4 : 3 : 2 look best."
}

test "the builder doesn't ask for three balls once it plans a small snowman" {
  game = played(hills[0], [Aim(14, 22, 86), Aim(15, 22, 83), Aim(15, 21, 73), Aim(15, 23, 81)])
  planned = snowman.build(game)
  expect planned?.base.width == 37
  expect wish(game, planned) == "Widths of 4 : 3 : 2 look best."
}
