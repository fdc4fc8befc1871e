// What the builder has to work with, and the stars that it would earn.
import ./commentary { role_of }
import ./play
import ./rules/snowman { Snowman, Star }

pub view Workshop() {
  <section class="workshop" aria-label="The builder">
    <h2>
      "The builder"
      if play.planned is some(planned) {
        <small id="plan">"Shape {planned.shape()}%, {planned.height()} cm tall"</small>
      }
    </h2>
    <ol class="balls" aria-label="Balls, by their widths in centimeters">
      for i, offer in play.attempt.game.offers() key i {
        <li class.usable={offer.is_usable()}>
          <i style.width="{4 + offer.width / 5}px"></i>
          <b>"{offer.width} "</b>
          {role_of(play.attempt.game, play.planned, i)}
        </li>
      }
      for _ in 0..play.attempt.game.throws_left() {
        <li class="unthrown" aria-hidden="true"><i></i></li>
      }
    </ol>
    if not play.is_over { <p id="wish">{play.builders_wish}</p> }
    <Goals snowman={play.planned}/>
    if not play.is_over {
      <div class="row">
        <button
          class.primary={play.can_build}
          disabled={not play.can_build}
          on.click={play.build_now()}
        >
          "Build it now"
        </button>
        <button disabled={not play.can_start_over} on.click={play.start()}>"Start over"</button>
      </div>
    }
  </section>
}

view Goals(snowman: Snowman?) {
  <ul class="goals">
    for star in Star.all {
      is_earned = snowman?.earns(star) else false
      <li class.earned={is_earned}>
        <span role="img" aria-label={if is_earned { "Met:" } else { "Not met:" }}>
          "★ "
        </span>
        {star.goal}
      </li>
    }
  </ul>
}
