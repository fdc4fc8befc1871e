// The controls for a throw.
import ./play
import ./rules/aim { Aim, Angle, widest_angle }

pub view ThrowControls() {
  live is_waiting = not play.game.can_throw()
  live left = play.game.throws_left()

  <section class="throw" aria-label="Throw">
    <label>
      "Stand"
      <input
        type="range"
        aria-label="Stand"
        min="0"
        max="100"
        disabled={@is_waiting}
        value={play.aim.place}
        on.input={play.set_aim(Aim { ..play.aim, place: value })}
      />
      <span>"{play.aim.place}"</span>
    </label>
    <label>
      "Aim"
      <input
        type="range"
        aria-label="Aim"
        min={-widest_angle}
        max={widest_angle}
        disabled={@is_waiting}
        value={play.aim.angle}
        on.input={play.set_aim(Aim { ..play.aim, angle: value })}
      />
      <span>{bearing(play.aim.angle)}</span>
    </label>
    <label>
      "Push"
      <input
        type="range"
        aria-label="Push"
        min="0"
        max="100"
        disabled={@is_waiting}
        value={play.aim.push}
        on.input={play.set_aim(Aim { ..play.aim, push: value })}
      />
      <span>"{play.aim.push}%"</span>
    </label>
    <div class="launch">
      <button class="primary" disabled={@is_waiting} on.click={play.throw()}>"Roll"</button>
      <div>
        <div class="pips" aria-hidden="true">
          for n in 0..play.game.hill.throws { <span class.spent={n >= @left}></span> }
        </div>
        <small id="throws-left">"{@left.with_noun("throw", "throws")} before the wind"</small>
      </div>
    </div>
  </section>
}

fn bearing(angle: Angle) -> Text {
  if angle == 0 { "straight" } else if angle < 0 { "{-angle}° left" } else { "{angle}° right" }
}
