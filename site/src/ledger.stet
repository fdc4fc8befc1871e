// Shows where all the snow is.
import ./play

table Place | label: Str {
  ground    | "On the ground"
  balls     | "In balls"
  melted    | "Melted"
}

fn units_at(place: Place) -> Int {
  match place {
    :ground => play.attempt.game.snow.ground.sum()
    :balls => play.attempt.game.snow.balls.sum()
    :melted => play.attempt.game.snow.melted
  }
}

pub view Ledger() {
  live shares = Place.all.map(place => (place, units_at(place)))

  <section class="ledger" aria-label="Snow">
    <h2>"{play.attempt.game.snow.fallen.with_commas()} units of snow"</h2>
    <div class="bar" aria-hidden="true">
      for (place, units) in @shares key place {
        <span class="share-{place.name}" style.flex-grow={units}></span>
      }
    </div>
    <dl>
      for (place, units) in @shares key place {
        <div class="share-{place.name}"><dt>{place.label}</dt><dd>{units.with_commas()}</dd></div>
      }
    </dl>
  </section>
}
