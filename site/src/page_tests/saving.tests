// What the browser keeps, across reloads, hills and tabs.
import test_tabs { BrowserTab, css, wait }
import ../rules/aim { Aim }
import ../rules/hills { hills }
import ../rules/samples { played, south_face_throws, three_star_throws, wrecking_throw }
import ./helpers {
  aim_of, balls_of, choose, expect_three_star_trio, has_trace, open_game, plan_of, record_of,
  records_of, remembered_count, roll, set_aim, snow_of, throw_time, wait_for_throw, widths_of,
}

with test_tabs

test "a trio that's ready to build outlasts a look at another hill, and a reload" {
  set_time_limit(120s)
  tab = open_game()
  roll(tab, three_star_throws)
  choose(tab, "Molehills")
  choose(tab, "Home Slope")
  expect plan_of(tab) == "Shape 94%, 316 cm tall"
  tab.reload()
  tab.click("Build it now")
  expect records_of(tab)[0] == "Home Slope 94% ★★★"

  // Once it's built, the hill is fresh again.
  tab.reload()
  expect tab.is_visible("8 throws before the wind")
}

type Detour = reload | another_hill | both

fn leave_and_return(tab: BrowserTab, detour: Detour) {
  if detour != :reload {
    choose(tab, "Molehills")
    tab.click("Roll")
  }

  if detour != :another_hill { tab.reload() }
  if detour != :reload { choose(tab, "South Face") }
}

// The player leaves as a ball sets off, while it rolls, in the gust, at rest, and in the last
// throw.
test "however and whenever a hill is left, its attempt goes on as if it hadn't been" {
  set_time_limit(480s)
  detour = each(Detour.all)
  tab = open_game()
  choose(tab, "South Face")
  aims = south_face_throws + [Aim(0, 0, 0)]
  for n, delay in [0s, 2s, 6s, throw_time, 1s] {
    set_aim(tab, aims[n])
    tab.click("Roll")
    wait(delay)
    leave_and_return(tab, detour)

    game = played(hills[4], aims[..=n])
    expect widths_of(tab) == game.balls.map(ball => ball.width)
    expect snow_of(tab) == [game.snow.ground.sum(), game.snow.balls.sum(), game.snow.melted]
  }

  expect tab.is_visible("One to remember all summer")
}

test "starting over forgets an attempt, but not one that another tab has kept since" {
  set_time_limit(120s)
  (first, second) = (open_game(), open_game())
  first.click("Roll")
  set_aim(second, three_star_throws[0])
  second.click("Roll")
  first.click("Start over")
  second.reload()
  expect widths_of(second) == [137] and balls_of(first).is_empty()
  expect second.has_text(css("#wish"), "A 137 cm base") and second.value("Push") == "93"

  second.click("Start over")
  second.reload()
  expect second.is_visible("8 throws before the wind")
}

test "of two tabs' attempts, the one with the latest throw or take-back is kept" {
  set_time_limit(180s)
  first = open_game()
  roll(first, three_star_throws)
  roll(open_game(), [Aim(50, 0, 100)])
  first.click("Take back")

  third = open_game()
  expect balls_of(third) == ["137 in", "109 in"]
  expect aim_of(third) == Aim(91, -33, 11) and remembered_count(third) == 1
}

test "a throw that's refused for want of snow doesn't replace another tab's attempt" {
  set_time_limit(180s)
  first = open_game()
  roll(first, [Aim(10, 13, 93, 60)])
  roll(open_game(), [three_star_throws[1]])
  first.press("r")
  expect balls_of(open_game()).size == 2
}

test "a saved attempt or hill that makes no sense is ignored" {
  set_time_limit(120s)
  tab = open_game()
  tab.store(:local, "hill", `"Everest"`)
  for (push, left) in [(100, 7), (101, 8)] {
    kept = `{"place":50,"angle":0,"push":` + "{push}" + `}`
    tab.store(:local, "unfinished", `{"aims":{"Home Slope":[` + kept + `]}}`)
    tab.reload()
    expect tab.is_visible("{left} throws before the wind")
  }
}

test "saved records that make no sense are ignored" {
  tab = open_game()
  tab.store(:local, "records", `{"best":{"Home Slope":{"stars":2,"shape":91}}}`)
  expect records_of(tab)[0] == "Home Slope 91% ★★☆"
  tab.store(:local, "records", `{"best":{"Home Slope":{"stars":9,"shape":91}}}`)
  tab.reload()
  expect records_of(tab)[0] == "Home Slope ☆☆☆"
}

// Four throws on Home Slope, as they were saved before there was Take back.
const old_save = `{"aims":{"Home Slope":[{"place":10,"angle":13,"push":93},`
  + `{"place":61,"angle":-21,"push":12},{"place":91,"angle":-33,"push":11},`
  + `{"place":70,"angle":-10,"push":80}]}}`

test "throws that were saved before there was Take back open, and can be taken back" {
  set_time_limit(120s)
  tab = open_game()
  tab.store(:local, "unfinished", old_save)
  tab.reload()
  expect balls_of(tab).size == 4 and remembered_count(tab) == 0
  tab.click("Take back")
  expect has_trace(tab)
  tab.reload()
  expect_three_star_trio(tab)
  expect remembered_count(tab) == 1 and aim_of(tab) == wrecking_throw
}

test "throws that were saved before there was a Size open as fistfuls" {
  set_time_limit(120s)
  tab = open_game()
  tab.store(:local, "hill", `"Fir Wood"`)
  tab.store(
    :local,
    "unfinished",
    `{"aims":{"Fir Wood":[{"place":81,"angle":-20,"push":87}]},`
      + `"later_aims":{"Fir Wood":[{"place":30,"angle":0,"push":60}]}}`,
  )
  tab.reload()
  expect widths_of(tab) == [135]
  expect remembered_count(tab) == 1 and aim_of(tab) == Aim(30, 0, 60, 10)
}

test "an attempt is stored as its aims, and those that are remembered" {
  set_time_limit(120s)
  tab = open_game()
  roll(tab, [Aim(10, 13, 93, 50), Aim(61, -21, 12, 30)])
  tab.click("Take back")
  expect tab.stored(:local, "unfinished")
    == `{"aims":{"Home Slope":[{"place":10,"angle":13,"push":93,"size":50}]},`
      + `"later_aims":{"Home Slope":[{"place":61,"angle":-21,"push":12,"size":30}]}}`
}

const two_attempts = `{"aims":{"Fir Wood":[{"place":78,"angle":-24,"push":72,"size":10},`
  + `{"place":39,"angle":-3,"push":21,"size":10}],"Home Slope":[]},`
  + `"later_aims":{"Fir Wood":[{"place":35,"angle":2,"push":24,"size":50}],`
  + `"Home Slope":[{"place":10,"angle":13,"push":93,"size":60}]}}`

test "the page opens with the hill, muting, records and attempts that were stored" {
  set_time_limit(120s)
  tab = open_game()
  tab.store(:local, "hill", `"Fir Wood"`)
  tab.store(:local, "muted", "true")
  tab.store(:local, "records", `{"best":{"Home Slope":{"stars":3,"shape":94}}}`)
  tab.store(:local, "unfinished", two_attempts)
  tab.reload()
  expect record_of(tab) == "Fir Wood ☆☆☆" and tab.attribute("Mute", "aria-pressed") == "true"
  expect widths_of(tab) == [131, 106] and aim_of(tab) == Aim(35, 2, 24, 50)
  tab.click("Roll")
  wait_for_throw()
  expect widths_of(tab) == [131, 106, 65] and plan_of(tab) == "Shape 93%, 302 cm tall"

  choose(tab, "Home Slope")
  expect balls_of(tab).is_empty() and record_of(tab) == "Home Slope 94% ★★★"
  expect remembered_count(tab) == 1 and aim_of(tab) == Aim(10, 13, 93, 60)
}
