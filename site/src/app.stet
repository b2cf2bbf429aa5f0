// The page.
import ./camera_bar { CameraBar }
import ./notebook { Notebook }
import ./play
import ./puzzle { Puzzle }
import ./stage { Stage }

task first_wall { play.begin(Puzzle(1, :hallway)) }

view Page() {
  <main class="dark"><Stage/><CameraBar/><Notebook/></main>
}
