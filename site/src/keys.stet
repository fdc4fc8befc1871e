// Playing from the keyboard.
import widgets/shortcuts { Command }
import ./dragging
import ./play

pub type Move = walk(Int) | turn(Int) | push(Int) | grow(Int) | roll | take_back | build | call_off

pub const commands: List<Command<Move>> = [
  Command { id: :walk(-2), label: "Walk left", keys: "a" },
  Command { id: :walk(2), label: "Walk right", keys: "d" },
  Command { id: :turn(-2), label: "Aim left", keys: "left" },
  Command { id: :turn(2), label: "Aim right", keys: "right" },
  Command { id: :push(2), label: "Push harder", keys: "up" },
  Command { id: :push(-2), label: "Push softer", keys: "down" },
  Command { id: :grow(2), label: "Bigger ball", keys: "w" },
  Command { id: :grow(-2), label: "Smaller ball", keys: "s" },
  Command { id: :roll, label: "Roll", keys: "r" },
  Command { id: :take_back, label: "Take back", keys: "u" },
  Command { id: :build, label: "Build the snowman", keys: "b" },
  Command { id: :call_off, label: "Call off a drag", keys: "escape" },
]

var listener = shortcuts.Listener()

pub fn press(event: KeyEvent) {
  move = @listener.press(event, commands) else return
  match move {
    :walk(steps) => play.set_aim(play.aim.nudged(place: steps))
    :turn(degrees) => play.set_aim(play.aim.nudged(angle: degrees))
    :push(more) => play.set_aim(play.aim.nudged(push: more))
    :grow(more) => play.set_aim(play.aim.nudged(size: more))
    :roll => play.throw()
    :take_back => play.take_back()
    :build => play.build_now()
    :call_off => dragging.call_off()
  }
}
