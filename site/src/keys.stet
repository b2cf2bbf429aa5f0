// The keyboard's shortcuts, and the help that lists them.
import icons { Icon }
import widgets/dialog
import widgets/shortcuts { Command }
import ./camera
import ./clicks { is_within_a_click }
import ./game { Tool }
import ./play
import ./things { Depth }

type Order =
  | pick_up(Tool)
  | sweep
  | cool
  | switch_view
  | look_closely
  | replay
  | next_call
  | next_stop

const commands: List<Command<Order>> = [
  Command { id: :pick_up(:lamp), label: "Lamp", keys: "l" },
  Command { id: :sweep, label: "Even sweep", keys: "s" },
  Command { id: :cool, label: "Cool the wall", keys: "k" },
  Command { id: :switch_view, label: "Eye or thermal", keys: "t" },
  Command { id: :look_closely, label: "Close look", keys: "c" },
  Command { id: :replay, label: "Replay", keys: "r" },
  Command { id: :pick_up(:marker(:pipe)), label: "Mark a pipe", keys: "1" },
  Command { id: :pick_up(:marker(:hollow)), label: "Mark a hollow", keys: "2" },
  Command { id: :pick_up(:marker(:phone)), label: "Mark the phone", keys: "3" },
  Command { id: :pick_up(:plaster_pin), label: "Pin plaster", keys: "p" },
  Command { id: :pick_up(:spot_pin), label: "Pin a spot", keys: "a" },
  Command { id: :next_call, label: "Change the call of the mark at the aim", keys: "m" },
  Command { id: :pick_up(:drill), label: "Drill", keys: "d" },
  Command { id: :next_stop, label: "Change the drill's stop", keys: "x" },
]

var listener = shortcuts.Listener()

pub fn press(event: KeyEvent) {
  order = @listener.press(event, commands) else return
  match order {
    :pick_up(tool) => play.pick_up(tool)
    :sweep => play.sweep()
    :cool => play.start_cooling()
    :switch_view => camera.set_up(not camera.is_up)
    :look_closely => camera.toggle_close()
    :replay => camera.replay()
    :next_call => call_at_the_aim()
    :next_stop => play.set_stop(after(play.game?.guesses.stop))
  }
}

fn call_at_the_aim() {
  marks = play.game?.guesses.marks else return
  aim = play.pointer else return
  index = marks.find_last_where(mark => is_within_a_click(mark.at, aim)) else return
  play.call(index, after(marks[index].call))
}

// A key goes through the depths, and then back to none.
fn after(depth: Depth?) -> Depth? { Depth.of((depth else 0) + 1) }

pub view Help() {
  var is_open = false

  <button class="ghost help" on.click={@is_open = true}>
    <Icon name={icons.book_open}/>"How to read a wall"
  </button>
  if @is_open {
    <dialog.Dialog aria-label="Help" on.close={@is_open = false}>
      // With the focus on its button, a short window would open it scrolled past the explanation.
      <h2 tabindex="-1" autofocus>"How to read a wall"</h2>
      <p>
        "The lamp's heat soaks inward. A hollow blocks it, so the plaster in front is warm at first. "
        "Metal drinks it, and is cool at first. The deeper a thing is, the later and softer it shows."
      </p>
      <p>
        "Shallow things can turn over from about 13 seconds after a sweep starts. "
        "A hollow has stored no heat and goes cool, while metal gives its heat back and looks warm. "
        "Rewind to tell which is which."
      </p>
      <p>
        "The colors always run from the coolest spot to the warmest. "
        "A close look spends them all on what's near the pointer."
      </p>
      <p>
        "To read a depth, pin sound plaster, and up to three spots over traces. "
        "The chart shows each spot's gap from the plaster, timed from when each pin was warmest, "
        "and the guide under it turns the time of the widest gap into a depth. "
        "Press a pin again to take it away. One too many moves the oldest."
      </p>
      <p>
        "A reading is “so far” while the film runs. If the film stops before a gap has begun to close, "
        "it ends with “or later”, and the thing may be deeper than the guide says. "
        "With no clear gap and under 10 seconds of gaps, a stopped film reads “not enough film”."
      </p>
      <p>
        "The film keeps 45 seconds, and runs for 30 after you last warm the wall. "
        "If more warming pushes its first shot off, the pins read “film has lost its start”. "
        "Cool the wall and sweep again."
      </p>
      <p>
        "The guide needs a cold wall, so press Cool the wall before you sweep a warm one. "
        "It's free, and keeps your marks and pins. The film stops, and lasts until you next warm the wall."
      </p>
      <p>
        "A right mark earns a point for each millimeter of depth. Drilling to the phone earns 100, and a pipe costs 50."
      </p>
      <p>
        "Call a mark's depth in the notebook: a right call doubles its points, and a wrong one halves them. "
        "Marks are numbered from the oldest, and of several on one thing only the oldest scores."
      </p>
      <p>
        "Set the drill's stop, and the bit goes no deeper, which spares a pipe that's beyond it. "
        "A stop at just the phone's depth earns 200. A deeper one cracks its screen and earns 50, and a shallower one earns nothing."
      </p>
      <shortcuts.Sheet commands={commands}/>
      <p class="muted">"With the focus on the wall, the arrow keys aim and Space presses."</p>
      <footer>
        <button class="primary" on.click={@is_open = false}>"Back to the wall"</button>
      </footer>
    </dialog.Dialog>
  }
}
