// The page: the wall, with the thermal camera's controls under it and the notebook beside it.
import ./aim
import ./camera_bar { CameraBar }
import ./draw/thermal
import ./frames
import ./keys
import ./notebook { Notebook }
import ./play
import ./stage { Stage }

// Nothing can go around the claims of `draw_frame` and `use_tool`.
claim never uses thermal.draw except [frames.draw_frame]
claim never uses play.press except [aim.use_tool]

view Page() {
  <main class="dark" on.keydown={keys.run_shortcut(event)}><Stage/><CameraBar/><Notebook/></main>
}
