// The hills to choose from, each with the player's best result there.
import ./play
import ./rules/hills { hills }
import ./saving

pub view HillList() {
  <div class="hills" role="group" aria-label="Hills">
    for number, hill in hills key number {
      best = saving.records.best.get(hill.name)
      stars = best?.stars else 0
      <button class="ghost" aria-pressed={number == play.hill_number} on.click={play.go_to(number)}>
        <b>"{hill.name} "</b>
        if best is some(score) { <small>"{score.shape}% "</small> }
        <span role="img" aria-label={stars.with_noun("star", "stars")}>
          <em>{"★".repeat(stars)}</em>
          {"☆".repeat(3 - stars)}
        </span>
      </button>
    }
  </div>
}
