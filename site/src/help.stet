import icons { Icon }
import widgets/dialog
import widgets/shortcuts
import ./keys
import ./rules/aim { largest_size, smallest_size }
import ./rules/builder { poorest_shape, smallest_head }

const double_press_time = 500ms

pub view Help() {
  var is_open = false

  // If a press closes the help, the rest of a double press mustn't reach the hill or a slider.
  var shielded: (F64, F64)? = none
  action shield(x: F64, y: F64) {
    restart if running

    @shielded = (x, y)
    await sleep(double_press_time)
    @shielded = none
  }

  if @shielded is some((x, y)) {
    <div class="shield" style.left="{x}px" style.top="{y}px"></div>
  }
  <button class="ghost icon" aria-label="How to play" on.click={@is_open = true}>
    <Icon name={icons.info}/>
  </button>
  if @is_open {
    <dialog.Dialog
      class="help"
      aria-label="Rules"
      on.close={@is_open = false}
      on.pointerup={shield(event.client_x, event.client_y)}
    >
      <h2 tabindex="-1" autofocus>"A warm wind is coming"</h2>
      <p>"There's snow for one more snowman. Stop three balls in the ring."</p>
      <ul>
        <li>
          "A ball is in if the spot where it rests on the ground is inside the ring. "
          "Between throws, a dot marks that spot: green for in, and gray for out."
        </li>
        <li>
          "Press where you want to stand, drag downhill and let go. A longer drag pushes harder."
        </li>
        <li>
          "A ball takes all the snow in its path. Drifts make it huge, and bare ground adds nothing."
        </li>
        <li>
          "Size packs a bigger ball, from {smallest_size} to {largest_size} cm, and it still costs one "
          "throw. It's scraped from the snow within a meter of you. If there's too little, move or "
          "choose a smaller size."
        </li>
        <li>"Sunny patches melt between throws."</li>
        <li>"A ball can knock another into the ring, or out of it."</li>
        <li>
          "The builder picks the three nearest to widths of 4 : 3 : 2. "
          "Each has to be at least {smallest_head} cm wide, and their shape at least {poorest_shape}%."
        </li>
        <li>"Coal makes eyes and buttons, and twigs make arms."</li>
        <li>
          "Take back undoes your latest throw, or Build it now. It's free, you can repeat it, and "
          "your records stay. A violet trace shows where that ball went."
        </li>
        <li>
          "A throw that you took back keeps its aim, shown by a gold diamond. "
          "So you can mend one throw, and just press Roll for the rest."
        </li>
      </ul>
      <shortcuts.Sheet commands={keys.commands}/>
      <button class="primary" on.click={@is_open = false}>"Back to the hill"</button>
    </dialog.Dialog>
  }
}
