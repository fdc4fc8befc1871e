// How an attempt ended, and what to do next.
import browser
import ./picture/postcard { postcard }
import ./play
import ./rules/finds { describe }
import ./rules/hills { hills }

table praise(stars: Int) -> Str {
  3    => "One to remember all summer"
  2    => "A fine last snowman"
  else => "Well, it stands"
}

action save_picture() {
  skip if running

  snowman = play.planned else return
  file = await postcard(snowman, play.attempt.game.hill.name) else panic("the browser made no PNG")
  Files.download(file)
}

pub view Verdict() {
  // On a phone, the picture may have been scrolled away to reach the builder's button. The wind
  // comes unasked, so it mustn't move the page under a press.
  task show_portrait {
    if play.attempt.ending == :asked { Window.scroll_into_view("stage") }
  }

  <div class="verdict">
    if play.planned is some(snowman) {
      <h2>{praise(snowman.stars())}</h2>
      <p id="collected">"Stuck in it: {describe(snowman.finds())}."</p>
    } else {
      <h2>"Only a puddle"</h2>
      <p>
        "The builder needed three balls in the ring: a big one, a middling one and a small one."
      </p>
    }
  </div>
}

// `autofocus` would scroll to the button, and so move the page under a press.
fn focus_in_place(button: HTMLElement) { button.focus(prevent_scroll: true) }

// The next hill may open at its own result, where the rest of a double click would go on again.
fn go_on(click: PointerEvent) {
  if click.click_count < 2 { play.go_to(play.hill_number + 1) }
}

pub view Choices() {
  live can_go_on = play.planned is not none and play.hill_number + 1 < hills.size

  <div class="row choices">
    if @can_go_on {
      <button class="primary" on.mount={focus_in_place(element)} on.click={go_on(event)}>
        "Next hill"
      </button>
      <button on.click={play.start()}>"Try again"</button>
    } else {
      <button class="primary" on.mount={focus_in_place(element)} on.click={play.start()}>
        "Try again"
      </button>
    }
    if play.planned is not none { <button on.click={save_picture()}>"Save picture"</button> }
  </div>
}
