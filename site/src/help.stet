// The help: how to read a wall, and the list of keys.
import icons { Icon }
import widgets/dialog
import widgets/shortcuts
import ./keys { commands }

pub view Help() {
  var is_open = false

  <button class="ghost help" on.click={@is_open = true}>
    <Icon name={icons.book_open}/>"How to read a wall"
  </button>
  if @is_open {
    <dialog.Dialog aria-label="Help" on.close={@is_open = false}>
      // With the focus on its button, a short window would open it scrolled past the explanation.
      <h2 tabindex="-1" autofocus>"How to read a wall"</h2>
      <p>
        "The lamp's heat soaks inward. A hollow blocks it, so the plaster in front is warm at first. "
        "Metal drinks it, and is cool at first. The deeper a thing is, the later and softer it shows."
      </p>
      <p>
        "Shallow things can turn over from about 13 seconds after a sweep starts. "
        "A hollow has stored no heat and goes cool, while metal gives its heat back and looks warm. "
        "Rewind to tell which is which."
      </p>
      <p>
        "The colors always run from the coolest spot to the warmest. "
        "A close look spends them all on what's near the pointer."
      </p>
      <p>
        "To read a depth, pin sound plaster, and up to three spots over traces. "
        "The chart shows each spot's gap from the plaster, timed from when each pin was warmest, "
        "and the guide under it turns the time of the widest gap into a depth. "
        "Press a pin again to take it away. One too many moves the oldest."
      </p>
      <p>
        "A reading is “so far” while the film runs. If the film stops before a gap has begun to close, "
        "it ends with “or later”, and the thing may be deeper than the guide says. "
        "With no clear gap and under 10 seconds of gaps, a stopped film reads “not enough film”."
      </p>
      <p>
        "The film keeps 45 seconds, and runs for 30 after you last warm the wall. "
        "If more warming pushes its first shot off, the pins read “film has lost its start”. "
        "Cool the wall and sweep again."
      </p>
      <p>
        "The guide needs a cold wall, so press Cool the wall before you sweep a warm one. "
        "It's free, and keeps your marks and pins. The film stops, and lasts until you next warm the wall."
      </p>
      <p>
        "A right mark earns a point for each millimeter of depth. Drilling to the phone earns 100, and a pipe costs 50."
      </p>
      <p>
        "Call a mark's depth in the notebook: a right call doubles its points, and a wrong one halves them. "
        "Marks are numbered from the oldest, and of several on one thing only the oldest scores."
      </p>
      <p>
        "Set the drill's stop, and the bit goes no deeper, which spares a pipe that's beyond it. "
        "A stop at just the phone's depth earns 200. A deeper one cracks its screen and earns 50, and a shallower one earns nothing."
      </p>
      <shortcuts.Sheet commands={commands}/>
      <p class="muted">"With the focus on the wall, the arrow keys aim and Space presses."</p>
      <footer>
        <button class="primary" on.click={@is_open = false}>"Back to the wall"</button>
      </footer>
    </dialog.Dialog>
  }
}
