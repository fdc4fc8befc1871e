// How an attempt ended, and what to do next.
import browser
import ./picture/postcard { postcard }
import ./play
import ./rules/finds { describe }
import ./rules/hills { hills }

table praise(stars: Int) -> Str {
  3    => "One to remember all summer"
  2    => "A fine last snowman"
  else => "Well, it stands"
}

action save_picture() {
  skip if running

  snowman = play.planned else return
  file = await postcard(snowman, play.attempt.game.hill.name) else panic("the browser made no PNG")
  Files.download(file)
}

pub view Outcome() {
  live can_go_on = play.planned is not none and play.hill_number + 1 < hills.size

  // On a phone, the picture may have been scrolled away to reach the builder's button.
  task show_portrait { Window.scroll_into_view("stage") }

  <section class="outcome" aria-label="Result">
    if play.planned is some(snowman) {
      <h2>{praise(snowman.stars())}</h2>
      <p id="collected">"Stuck in it: {describe(snowman.finds())}."</p>
    } else {
      <h2>"Only a puddle"</h2>
      <p>
        "The builder needed three balls in the ring: a big one, a middling one and a small one."
      </p>
    }
    // Take back comes second, as it does beside Roll. So a press that's meant for it, just as the
    // result comes or goes, doesn't start over or roll.
    <div class="row">
      if @can_go_on {
        <button class="primary" autofocus on.click={play.go_to(play.hill_number + 1)}>
          "Next hill"
        </button>
      } else {
        <button class="primary" autofocus on.click={play.start()}>"Try again"</button>
      }
      <button on.click={play.take_back()}>"Take back"</button>
      if @can_go_on { <button on.click={play.start()}>"Try again"</button> }
      if play.planned is not none { <button on.click={save_picture()}>"Save picture"</button> }
    </div>
  </section>
}
