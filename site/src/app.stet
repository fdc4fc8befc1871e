// The Last Snowman: roll three balls down a thawing hill before the warm wind comes.
import icons { Icon }
import ./sounds
import ./commentary { last_word, news }
import ./play
import ./workshop { Workshop }
import ./controls { Controls }
import ./help { Help }
import ./hill_list { HillList }
import ./keys
import ./ledger { Ledger }
import ./stage { Stage }

view Page() {
  <main class="dark" on.keydown={keys.press(event)}>
    <header>
      <h1>"The Last Snowman"</h1>
      <button
        class="ghost icon"
        aria-label="Mute"
        aria-pressed={sounds.is_muted}
        on.click={sounds.toggle_mute()}
      >
        <Icon name={if sounds.is_muted { icons.volume_x } else { icons.volume_2 }}/>
      </button>
      <Help/>
    </header>
    <div id="stage" class="stage">
      <Stage/>
      <p class="news" role="status">
        if play.lacks_snow {
          <strong>"Too little snow here for {play.aim.size} cm. "</strong>
        } else if play.attempt.game.balls.is_empty() {
          <strong>"Drag downhill, and let go to roll. "</strong>
        }
        {if play.is_over { last_word(play.planned) } else { news(play.attempt.game) }}
      </p>
    </div>
    <div class="panel">
      <Controls/>
      <Workshop/>
      <Ledger/>
      <HillList/>
    </div>
  </main>
}
