// The controls for a throw, and the result that takes their place.
import ./outcome { Choices, Verdict }
import ./play
import ./rules/aim { Aim, Angle, largest_size, smallest_size, widest_angle }
import ./slider { Slider }

// A press may land just after the result comes or goes. So Roll and Take back stay where they are,
// and above and below them, controls change places only with words.
pub view Controls() {
  <section class="controls" aria-label={if play.is_over { "Result" } else { "Throw" }}>
    if play.is_over { <Verdict/> } else { <Sliders/> }
    <div class="row">
      <button
        class="primary"
        disabled={not play.can_throw or play.lacks_snow}
        on.click={play.throw()}
      >
        "Roll"
      </button>
      <button disabled={not play.can_take_back} on.click={play.take_back()}>"Take back"</button>
    </div>
    if play.is_over { <Choices/> } else { <ThrowsLeft/> }
  </section>
}

view Sliders() {
  <div class="sliders">
    <Slider
      label="Stand"
      low={0}
      high={100}
      level={play.aim.place}
      reading="{play.aim.place}"
      is_disabled={not play.can_throw}
      on.slide={play.set_aim(Aim { ..play.aim, place: value })}
    />
    <Slider
      label="Aim"
      low={-widest_angle}
      high={widest_angle}
      level={play.aim.angle}
      reading={bearing(play.aim.angle)}
      is_disabled={not play.can_throw}
      on.slide={play.set_aim(Aim { ..play.aim, angle: value })}
    />
    <Slider
      label="Push"
      low={0}
      high={100}
      level={play.aim.push}
      reading="{play.aim.push}%"
      is_disabled={not play.can_throw}
      on.slide={play.set_aim(Aim { ..play.aim, push: value })}
    />
    <Slider
      label="Size"
      low={smallest_size}
      high={largest_size}
      level={play.aim.size}
      reading="{play.aim.size} cm"
      is_disabled={not play.can_throw}
      on.slide={play.set_aim(Aim { ..play.aim, size: value })}
    />
  </div>
}

view ThrowsLeft() {
  live left = play.attempt.game.throws_left()
  live remembered = play.attempt.aims.later.size

  <div class="countdown">
    <div class="pips" aria-hidden="true">
      for n in 0..play.attempt.game.hill.throws {
        <span class.remembered={n < @remembered} class.spent={n >= @left}></span>
      }
    </div>
    <p>
      <small id="throws-left">"{@left.with_noun("throw", "throws")} before the wind"</small>
      if @remembered > 0 { <small id="remembered">{reminder(@remembered)}</small> }
    </p>
  </div>
}

fn reminder(count: Int) -> Text {
  if count == 1 { "Next aim remembered" } else { "Next {count} aims remembered" }
}

fn bearing(angle: Angle) -> Text {
  if angle == 0 { "straight" } else if angle < 0 { "{-angle}° left" } else { "{angle}° right" }
}
