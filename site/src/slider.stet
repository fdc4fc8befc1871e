// A labeled slider, which a swipe that scrolls the page leaves as it was.

// The browser sets a slider as soon as a finger lands, and only later finds that it's scrolling.
type Touch = lifted | down(earlier: Int) | scrolling

pub view Slider(
  label: Str,
  low: Int,
  high: Int,
  level: Int,
  reading: Str,
  is_disabled: Bool,
  on.slide: Int,
) {
  var touch = Touch.lifted

  fn call_off_touch() {
    :down(earlier) = @touch else return
    on.slide(earlier)
    @touch = :scrolling
  }

  // A slider that has the focus keeps the arrow keys for itself. A handler on its label would go on
  // taking them once a throw had disabled the slider, and left nothing with the focus.
  <label class="slider">
    {label}
    <input
      type="range"
      aria-label={label}
      aria-valuetext={reading}
      min={low}
      max={high}
      disabled={is_disabled}
      value={level}
      on.input={if @touch != :scrolling { on.slide(value) }}
      on.pointerdown={@touch = if is_disabled { :lifted } else { :down(level) }}
      on.pointercancel={call_off_touch()}
      on.touchend={@touch = :lifted}
      on.touchcancel={@touch = :lifted}
      on.keydown={if event.key.starts_with("Arrow") { event.stop_propagation() }}
    />
    <span>{reading}</span>
  </label>
}
