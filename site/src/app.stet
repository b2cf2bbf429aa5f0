// The page.
import ./camera_bar { CameraBar }
import ./notebook { Notebook }
import ./stage { Stage }

view Page() {
  <main class="dark"><Stage/><CameraBar/><Notebook/></main>
}
