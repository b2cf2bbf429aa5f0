// The page: the wall, with the thermal camera's controls under it and the notebook beside it.
import ./camera_bar { CameraBar }
import ./keys
import ./notebook { Notebook }
import ./stage { Stage }

view Page() {
  <main class="dark" on.keydown={keys.press(event)}><Stage/><CameraBar/><Notebook/></main>
}
