// The Last Snowman: roll three balls down a thawing hill before the warm wind comes.
import ./controls { ThrowControls }
import ./keys
import ./ledger { Ledger }
import ./stage { Stage }

view Page() {
  <main class="dark" on.keydown={keys.press(event)}>
    <header><h1>"The Last Snowman"</h1></header>
    <div class="stage"><Stage/></div>
    <div class="panel">
      <ThrowControls/>
      <Ledger/>
    </div>
  </main>
}
