// What the builder has to work with, and the stars that it would earn.
import ./commentary { role_of }
import ./picture/things { carrot_orange, hat_band, hat_black, stripe, wool }
import ./play
import ./rules/finds { Kind, keepsakes }
import ./rules/snowman { Snowman, Star }

pub view Workshop() {
  <section class="workshop" aria-label="The builder">
    <h2>
      "The builder"
      if play.planned is some(planned) {
        <small id="plan">"Shape {planned.shape()}%, {planned.height()} cm tall"</small>
      }
    </h2>
    <ol class="balls" aria-label="Balls, by their widths in centimeters">
      for i, offer in play.attempt.game.offers() key i {
        <li class.usable={offer.is_usable()}>
          <i style.width="{4 + offer.width / 5}px"></i>
          <b>"{offer.width} "</b>
          {role_of(play.attempt.game, play.planned, i)}
          <span class="carried">
            for kind in keepsakes {
              if offer.carried.has(kind) { <Keepsake kind={kind}/> }
            }
          </span>
        </li>
      }
      for _ in 0..play.attempt.game.throws_left() {
        <li class="unthrown" aria-hidden="true"><i></i></li>
      }
    </ol>
    <p id="wish" class.vacant={play.is_over}>{play.builders_wish}</p>
    <Goals snowman={play.planned}/>
    <div class="row" class.vacant={play.is_over}>
      <button
        class.primary={play.can_build}
        disabled={not play.can_build}
        on.click={play.build_now()}
      >
        "Build it now"
      </button>
      <button disabled={not play.can_start_over} on.click={play.start()}>"Start over"</button>
    </div>
  </section>
}

// The hat needs an outline on the dark panel.
view Keepsake(kind: Kind) {
  <svg viewBox="0 0 16 16" role="img" aria-label="Carries the {kind.one}">
    match kind {
      :carrot => {
        <path d="M12 4 12.5 1M12 4 15 3.5" stroke="#58c070" stroke-width="2"/>
        <path d="M1 15 7.5 4.5a3 3 0 0 1 4.5 4z" fill={carrot_orange}/>
      }
      :scarf => {
        <path d="M2 14C3 5 13 11 14 2" stroke={wool} stroke-width="4"/>
        <path d="M2 14C3 5 13 11 14 2" stroke={stripe} stroke-width="4" stroke-dasharray="1.2 3.2"/>
      }
      :hat => {
        <path d="M3.5 2h9l-.7 10H15v2.5H1V12h3.2z" fill={hat_black} stroke="#dbe5fb"/>
        <path d="M4.6 10.3h6.8" stroke={hat_band} stroke-width="2.4"/>
      }
      else => {}
    }
  </svg>
}

view Goals(snowman: Snowman?) {
  <ul class="goals">
    for star in Star.all {
      is_earned = snowman?.earns(star) else false
      <li class.earned={is_earned}>
        <span role="img" aria-label={if is_earned { "Met:" } else { "Not met:" }}>
          "★ "
        </span>
        {star.goal}
      </li>
    }
  </ul>
}
