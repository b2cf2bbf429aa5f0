// The page: the wall, with the thermal camera's controls under it and the notebook beside it.
import ./camera_bar { CameraBar }
import ./draw/thermal
import ./keys
import ./notebook { Notebook }
import ./play
import ./stage { Stage }

// Nothing can go around the claims of `draw_frame` and `press`.
claim never uses thermal.draw except [stage.draw_frame]
claim never uses play.press except [stage.press]

view Page() {
  <main class="dark" on.keydown={keys.press(event)}><Stage/><CameraBar/><Notebook/></main>
}
