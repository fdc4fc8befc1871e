// The drag that's under way, from the press to letting go. drag.stet works out its aim.
import ./drag { Drag }
import ./play
import ./rules/aim { Aim }
import ./rules/vector { Vector }

pub var drag: Drag? = none

pub fn start(pointer: Int, point: Vector) {
  if not play.can_throw or @drag is not none { return }
  @drag = Drag { pointer, from: point, to: point, earlier: play.aim }
  move(pointer, point)
}

pub fn move(pointer: Int, point: Vector) {
  if edit @drag is some(drag) and drag.pointer == pointer {
    drag.to = point
    aim_as(drag.aim())
  }
}

pub fn let_go(pointer: Int) {
  if @drag is some(drag) and drag.pointer == pointer {
    if drag.is_throw() { play.throw() }
    stop()
  }
}

// Ends any drag, and brings back the aim from before it.
pub fn call_off() {
  if @drag.take() is some(canceled) { aim_as(canceled.earlier) }
}

// Ends any drag, and leaves the aim as it is.
pub fn stop() { @drag = none }

// A drag leaves the size alone, and the keys may have changed it since the drag began.
fn aim_as(dragged: Aim) { play.set_aim(Aim { ..dragged, size: play.aim.size }) }

// A button that's let go in another window may never be reported.
task call_off_on_leaving {
  loop {
    await Window.wait_for(["blur"])
    call_off()
  }
}
