// How an attempt ended, and what to do next.
import ./play
import ./rules/finds { describe }

table praise(stars: Int) -> Str {
  3    => "One to remember all summer"
  2    => "A fine last snowman"
  else => "Well, it stands"
}

pub view Outcome() {
  <section class="outcome" aria-label="Result">
    if play.planned is some(snowman) {
      <h2>{praise(snowman.stars())}</h2>
      <p id="collected">"Stuck in it: {describe(snowman.finds())}."</p>
    } else {
      <h2>"Only a puddle"</h2>
      <p>
        "The builder needed three balls in the ring: a big one, a middling one and a small one."
      </p>
    }
    <div class="row">
      <button autofocus on.click={play.start()}>"Try again"</button>
    </div>
  </section>
}
