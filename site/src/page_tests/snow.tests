// The account of the snow.
import test_tabs { wait }
import ../rules/aim { Aim }
import ../rules/hills { hills }
import ../rules/samples { played }
import ./helpers { color_at, is_snow, open_game, snow_of }

with test_tabs

test "the snow's three figures are the game's, and always add up to the same" {
  tab = open_game()
  snow = played(hills[0], [Aim {}]).snow
  expect snow_of(tab) == [snow.fallen, 0, 0] and tab.is_visible("146,811")
  expect tab.is_visible("{snow.fallen.with_commas()} units of snow")
  tab.click("Roll")
  for _ in 0..8 {
    wait(1s)
    expect snow_of(tab).sum() == snow.fallen
  }

  expect snow_of(tab) == [snow.ground.sum(), snow.balls[0], snow.melted]
}

test "starting over in the middle of a throw brings back all the snow" {
  tab = open_game()
  tab.click("Roll")
  wait(3s)
  expect not is_snow(color_at(tab, 500.0, 600.0))
  tab.click("Start over")
  wait(3s)
  expect is_snow(color_at(tab, 500.0, 600.0))
  expect snow_of(tab)[1..] == [0, 0] and tab.is_enabled("Roll")
}
