// The keyboard: its shortcuts, which work anywhere, and the arrows and Space, on the wall.
import shading { Vec2, vec2 }
import widgets/shortcuts { Command }
import ./aim
import ./camera
import ./clicks { is_within_a_click }
import ./game { Tool }
import ./grid { wall_size }
import ./play
import ./things { Depth }

const cells_per_key: F32 = 2

type Order =
  | pick_up(Tool)
  | sweep
  | cool
  | switch_view
  | look_closely
  | replay
  | next_call
  | next_stop

pub const commands: List<Command<Order>> = [
  Command { id: :pick_up(:lamp), label: "Lamp", keys: "l" },
  Command { id: :sweep, label: "Even sweep", keys: "s" },
  Command { id: :cool, label: "Cool the wall", keys: "k" },
  Command { id: :switch_view, label: "Eye or thermal", keys: "t" },
  Command { id: :look_closely, label: "Close look", keys: "c" },
  Command { id: :replay, label: "Replay", keys: "r" },
  Command { id: :pick_up(:marker(:pipe)), label: "Mark a pipe", keys: "1" },
  Command { id: :pick_up(:marker(:hollow)), label: "Mark a hollow", keys: "2" },
  Command { id: :pick_up(:marker(:phone)), label: "Mark the phone", keys: "3" },
  Command { id: :pick_up(:plaster_pin), label: "Pin plaster", keys: "p" },
  Command { id: :pick_up(:spot_pin), label: "Pin a spot", keys: "a" },
  Command { id: :next_call, label: "Change the call of the mark at the aim", keys: "m" },
  Command { id: :pick_up(:drill), label: "Drill", keys: "d" },
  Command { id: :next_stop, label: "Change the drill's stop", keys: "x" },
]

var listener = shortcuts.Listener()

pub fn run_shortcut(event: KeyEvent) {
  order = @listener.press(event, commands) else return
  match order {
    :pick_up(tool) => play.pick_up(tool)
    :sweep => play.sweep()
    :cool => play.start_cooling()
    :switch_view => camera.set_up(not camera.is_up)
    :look_closely => camera.toggle_close()
    :replay => camera.replay()
    :next_call => call_at_the_aim()
    :next_stop => play.set_stop(after(play.game?.guesses.stop))
  }
}

fn call_at_the_aim() {
  marks = play.game?.guesses.marks else return
  at = play.pointer else return
  index = marks.find_last_where(mark => is_within_a_click(mark.at, at)) else return
  play.call(index, after(marks[index].call))
}

// A key goes through the depths, and then back to none.
fn after(depth: Depth?) -> Depth? { Depth.of((depth else 0) + 1) }

table heading_of(key: Str) -> Vec2? {
  "ArrowLeft"  => vec2(-1, 0)
  "ArrowRight" => vec2(1, 0)
  "ArrowUp"    => vec2(0, -1)
  "ArrowDown"  => vec2(0, 1)
  else         => none
}

pub fn steer(event: KeyEvent) {
  at = play.pointer else (wall_size / 2)
  if heading_of(event.key) is some(heading) {
    event.prevent_default()
    play.move_to((at + heading * cells_per_key).max(vec2(1, 1)).min(wall_size - 1))
  } else if event.key == " " {
    event.prevent_default()
    if not event.repeat { aim.use_tool(at) }
  }
}

pub fn lift_key(event: KeyEvent) {
  if event.key == " " { play.release() }
}
