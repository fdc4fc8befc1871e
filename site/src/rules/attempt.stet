// A game, with the snowman that the builder plans to make of it. They're kept in one value so that
// no code on the page can let the plan fall behind the balls.
import ./aim { Aim, Aims }
import ./game { Game }
import ./hill { Hill, reach }
import ./snowman { Snowman, build }
import ./trace { Trace }

// The player asked the builder to build, or the throws ran out and the wind came.
pub type Ending = asked | wind

// Once the attempt is over, `planned` is the snowman that was built. `earlier` has the game as it
// stood before each throw, so that taking one back needn't replay the rest.
pub type Attempt {
  pub readonly game: Game,
  pub readonly aims: Aims,
  pub readonly planned: Snowman?,
  pub readonly ending: Ending?,
  pub readonly trace: Trace?,
  earlier: List<Frozen<Game>>,
}
  // There's an aim for each ball, in the order thrown.
  claim @aims.thrown.size == @game.balls.size
  // Between throws, the plan is the builder's choice from the balls as they now lie.
  claim @game.is_rolling() or identical(@planned, build(@game))
  // Nothing is built in the middle of a throw, when the plan may be out of date.
  claim not (@is_over() and @game.is_rolling())
  // Each throw has a game to go back to, in which just the balls before it lie at rest.
  claim @earlier.size == @aims.thrown.size
  claim every n, before in @earlier { before.balls.size == n and not before.value.is_rolling() }
  // A trace shows only while the player can aim.
  claim if @game.is_rolling() or @is_over() { @trace is none }

pub fn Attempt.new(hill: Hill) -> Attempt {
  claim identical(result.game, Game(hill)) and result.ending is none

  game = Game(hill)
  planned = build(game)
  Attempt { game, aims: Aims {}, planned, ending: none, trace: none, earlier: [] }
}

pub fn Attempt.is_over(self) -> Bool { @ending is not none }

// The attempt as it stands once these throws have all come to rest.
pub fn Attempt.replayed(hill: Hill, aims: Aims) -> Attempt {
  claim result.aims.later == aims.later and result.trace is none

  var attempt = Attempt(hill)
  for aim in aims.thrown {
    attempt.throw(aim)
    while attempt.game.is_rolling() { attempt.tick() }
  }

  attempt.aims.later = aims.later
  attempt
}

// Only claims use these two, to say that an attempt passes each throw and tick on to its game.
fn after_throw(take game: Game, aim: Aim) -> Game {
  game.throw(aim)
  game
}

fn after_tick(take game: Game) -> Game {
  game.tick()
  game
}

pub fn Attempt.throw(edit self, aim: Aim) {
  claim if old @is_over() { identical(self, old self) }
  claim if not old @is_over() {
    identical(@game, after_throw(old @game, aim)) and not @is_over()
  }

  claim if @game.balls.size > old @game.balls.size { @aims.thrown == old @aims.thrown + [aim] }

  // A throw that's made can be taken back, and replaces only the aim remembered for that throw.
  claim if @game.balls.size > old @game.balls.size {
    identical(@earlier[..@earlier.size - 1], old @earlier)
      and identical(@earlier[@earlier.size - 1].value, old @game)
      and @aims.later == old @aims.later[min(1, @aims.later.size)..]
  } else {
    identical(self, old self)
  }

  if @is_over() or not @game.can_throw() { return }
  before = Frozen.of(@game)
  @game.throw(aim)
  if not @game.is_rolling() { return }
  @aims.thrown.push(aim)
  if not @aims.later.is_empty() { _ = @aims.later.remove(0) }
  @earlier.push(before)
  @trace = none
}

// The builder thinks again only once the balls stop, so the plan holds still during a throw.
pub fn Attempt.tick(edit self) {
  claim if old @is_over() { identical(self, old self) }
  claim if after_tick(old @game) returns ticked { identical(@game, ticked) }
  claim @aims == old @aims and @ending == old @ending
  claim identical(@trace, old @trace)
  claim identical(@earlier, old @earlier)

  if not @game.is_rolling() { return }
  @game.tick()
  if not @game.is_rolling() { @planned = build(@game) }
}

pub fn Attempt.finish(edit self, ending: Ending) {
  require not @game.is_rolling()
  claim identical(self, Attempt { ..old self, ending, trace: none })

  @ending = ending
  @trace = none
}

// Undoes the latest throw, with its thaw, whether or not its balls have stopped. If the player has
// asked for a snowman since, it undoes only that. It returns the aim of any throw that it undid.
pub fn Attempt.take_back(edit self) -> Aim? {
  spec last = old @aims.thrown.size - 1
  spec undoes_throw = last >= 0 and old @ending != :asked
  claim result == if undoes_throw { some(old @aims.thrown[last]) } else { none }
  claim not @is_over()
  claim if not undoes_throw { identical(self, Attempt { ..old self, ending: none }) }

  // The game is just as it was before that throw, and the throws before it can still be taken back.
  claim if undoes_throw {
    identical(@game, old @earlier[last].value) and identical(@earlier, old @earlier[..last])
  }

  // No aim is forgotten, or passes to another throw.
  claim @aims.thrown + @aims.later == old @aims.thrown + old @aims.later

  // A throw leaves a trace just if it had ended, and the trace has its ball as it then lay.
  claim if undoes_throw { (@trace is none) == old @game.is_rolling() }
  claim if undoes_throw and @trace is some(trace) {
    identical(trace.ball, old @game.balls[last])
      and trace.is_within_reach == (trace.ball.position.distance_to(old @game.hill.site) <= reach)
  }

  if @ending.take() == :asked { return none }
  before = try @earlier.pop()
  aim = @aims.thrown.remove(@aims.thrown.size - 1)
  @aims.later.insert(0, aim)
  @trace = if @game.is_rolling() { none } else { Trace(before.value, aim, @game) }
  @game = before.into_owned()
  @planned = build(@game)
  aim
}

// Only its claim matters: however far a throw has got, taking it back leaves nothing of it in play.
pub fn thrown_and_taken_back(start: Attempt, aim: Aim, ticks: Int) -> Attempt {
  claim identical(result.game, start.game) and identical(result.planned, start.planned)
  claim result.aims.thrown == start.aims.thrown and identical(result.earlier, start.earlier)

  var attempt = copy start
  attempt.throw(aim)
  if attempt.aims.thrown.size == start.aims.thrown.size { return attempt }
  for _ in 0..ticks { attempt.tick() }
  _ = attempt.take_back()
  attempt
}
