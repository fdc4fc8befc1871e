import ./hills { hills }
import ./samples { played, three_star_throws, within_means, wrecking_throw }

fn attempted(aims: [Aim]) -> Attempt { Attempt.replayed(hills[0], Aims { thrown: aims }) }

test "the plan takes a better ball when one arrives" {
  expect attempted(three_star_throws).planned?.head.ball == 2
  expect attempted(three_star_throws + [Aim(50, 0, 100)]).planned?.head.ball == 3
}

test "the plan holds still during a throw, and goes if its base or head was knocked out" {
  var attempt = attempted(three_star_throws)
  attempt.throw(each(Aim(20, 10, 100), wrecking_throw))
  while attempt.game.is_rolling() {
    expect attempt.planned?.height() == 316
    attempt.tick()
  }

  expect attempt.planned is none
}

test "an attempt plays out just as its game would, to the last throw" {
  aims = three_star_throws + List.filled(5, Aim(50, 0, 100))
  game = attempted(aims).game
  expect game.balls.size == 8 and game == played(hills[0], aims)
}

test "taking back a throw brings back the snow, the knocked ball and the plan" {
  var attempt = attempted(three_star_throws)
  attempt.throw(wrecking_throw)
  for _ in 0..each(0, 200, 3000) { attempt.tick() }
  expect attempt.take_back() == wrecking_throw
  expect attempt.game == played(hills[0], three_star_throws)
  expect attempt.aims.thrown == three_star_throws
  expect attempt.planned?.height() == 316
}

type Choice = Int where 0 <= it < 5
type Move = throw(Choice) | roll_a_little | settle | take_back | build | reload

const choices: List<Aim> = three_star_throws + [wrecking_throw, Aim(10, 13, 93, 20)]

// A plain model of README.md's rules for taking back and remembered aims. `latest` has the latest
// aim thrown as each throw, and `made` of them remain.
data Model {
  latest: List<Aim> = [],
  made: Int = 0,
  is_rolling: Bool = false,
  is_built: Bool = false,
}

fn Model.make(edit self, move: Move) {
  match move {
    :throw(choice) if not @is_rolling and not @is_built and @made < 8 => {
      if @made == @latest.size { @latest.push(choices[choice]) }
      @latest[@made] = choices[choice]
      @made += 1
      @is_rolling = true
    }
    :throw(_) | :roll_a_little => {}
    :settle => @is_rolling = false
    :build => @is_built = not @is_rolling
    :take_back | :reload => {
      if move == :take_back and not @is_built and @made > 0 { @made -= 1 }
      @is_rolling = false
      @is_built = false
    }
  }
}

fn make(edit attempt: Attempt, move: Move) {
  match move {
    :throw(choice) => attempt.throw(choices[choice])
    :roll_a_little => attempt.tick()
    :settle => while attempt.game.is_rolling() { attempt.tick() }
    :build => if not attempt.game.is_rolling() { attempt.finish(:asked) }
    :take_back => _ = attempt.take_back()
    :reload => attempt = Attempt.replayed(hills[0], attempt.aims)
  }
}

test "after any moves, it's as if only the remaining throws had been made" (moves: [Move; 24]) {
  set_time_limit(240s)
  var attempt = attempted([]), model = Model {}
  for move in moves.list() + [Move.settle] {
    make(edit attempt, move)
    model.make(move)
    expect attempt.aims.thrown == model.latest[..model.made]
    expect attempt.aims.later == model.latest[model.made..]
    expect attempt.is_over() == model.is_built
  }

  game = played(hills[0], model.latest[..model.made])
  expect attempt.game == game and attempt.planned == build(game)
}

test "a trace follows its ball through every tick of the throw" (aim: Aim) {
  set_time_limit(120s)
  var attempt = attempted(three_star_throws), seen = [aim.start()].list()
  attempt.throw(within_means(attempt.game, aim))
  while attempt.game.is_rolling() {
    attempt.tick()
    seen.push(attempt.game.balls[3].position)
  }

  // A later throw may knock the ball on, but that's no part of its trace.
  ended = copy attempt.game.balls[3]
  attempt.throw(within_means(attempt.game, aim))
  make(edit attempt, :settle)
  for _ in 0..2 { _ = attempt.take_back() }
  expect attempt.trace?.path == seen and attempt.trace?.ball == ended
}
