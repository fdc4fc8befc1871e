import test_tabs { BrowserTab, becomes_true, css, wait }
import ./playing { choose, open_game }
import ./rules/samples { played, three_star_throws }

with test_tabs

// These leave a three-star trio in the ring on South Face, with one throw to go.
const south_face_throws: List<Aim> = [
  Aim(90, -26, 77), Aim(27, 37, 22), Aim(46, -6, 61), Aim(11, 23, 28),
]

test "a snowman's stars are won as soon as the last ball stops" {
  set_time_limit(120s)
  tab = open_game()
  choose(tab, "South Face")
  playing.roll(tab, south_face_throws)
  playing.set_aim(tab, Aim(0, 0, 0))
  tab.click("Roll")
  expect becomes_true(15s, () => tab.has_text(css(".news"), "Ball 5 stopped"))
  choose(tab, "Molehills")
  expect tab.texts(css(".hills button"))[4].ends_with("★★★")
}

test "a trio that's ready to build outlasts a look at another hill, and a reload" {
  set_time_limit(120s)
  tab = open_game()
  playing.roll(tab, three_star_throws)
  choose(tab, "Molehills")
  choose(tab, "Home Slope")
  expect tab.texts(css("#plan")) == ["Shape 94%, 316 cm tall"]
  tab.reload()
  tab.click("Build it now")
  expect tab.texts(css(".hills button"))[0] == "Home Slope 94% ★★★"

  // Once it's built, the hill is fresh again.
  tab.reload()
  expect tab.is_visible("8 throws before the wind")
}

type Detour = reload | another_hill | both

fn leave_and_return(tab: BrowserTab, detour: Detour) {
  if detour != :reload {
    choose(tab, "Molehills")
    tab.click("Roll")
  }

  if detour != :another_hill { tab.reload() }
  if detour != :reload { choose(tab, "South Face") }
}

// The player leaves as a ball sets off, while it rolls, in the gust, at rest, and in the last
// throw.
test "however and whenever a hill is left, its attempt goes on as if it hadn't been" {
  set_time_limit(480s)
  detour = each(Detour.all)
  tab = open_game()
  choose(tab, "South Face")
  aims = south_face_throws + [Aim(0, 0, 0)]
  for n, delay in [0s, 2s, 6s, 9s, 1s] {
    playing.set_aim(tab, aims[n])
    tab.click("Roll")
    wait(delay)
    leave_and_return(tab, detour)

    game = played(hills[4], aims[..=n])
    units = [game.snow.ground.sum(), game.snow.balls.sum(), game.snow.melted]
    expect tab.texts(css(".balls b")) == game.balls.map(ball => "{ball.width}")
    expect tab.texts(css(".ledger dd")) == units.map(count => count.with_commas())
  }

  expect tab.is_visible("One to remember all summer")
}

test "starting over forgets an attempt, but not one that another tab has kept since" {
  set_time_limit(120s)
  (first, second) = (open_game(), open_game())
  first.click("Roll")
  playing.set_aim(second, three_star_throws[0])
  second.click("Roll")
  first.click("Start over")
  second.reload()
  expect second.texts(css(".balls b")) == ["137"] and first.count(css(".balls b")) == 0
  expect second.has_text(css("#wish"), "A 137 cm base") and second.value("Push") == "93"

  second.click("Start over")
  second.reload()
  expect second.is_visible("8 throws before the wind")
}

test "a saved attempt or hill that makes no sense is ignored" {
  set_time_limit(120s)
  tab = open_game()
  tab.store(:local, "hill", `"Everest"`)
  for (push, left) in [(100, 7), (101, 8)] {
    kept = `{"place":50,"angle":0,"push":` + "{push}" + `}`
    tab.store(:local, "unfinished", `{"aims":{"Home Slope":[` + kept + `]}}`)
    tab.reload()
    expect tab.is_visible("{left} throws before the wind")
  }
}
