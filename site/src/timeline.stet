// The film's slider, over a chart of how the wall cooled.
import icons { Icon }
import ./camera
import ./film { Shot, shots_per_second }
import ./heat { degree, lamp_warmth }
import ./play

pub view Timeline() {
  live is_blank = camera.film.shots.is_empty()

  <div class="timeline">
    <button disabled={@is_blank} on.click={camera.replay()}>
      <Icon name={icons.rotate_ccw}/>"Replay"
    </button>
    <div class="reel">
      <Chart/>
      <input
        type="range"
        aria-label="Rewind"
        disabled={@is_blank}
        min={camera.film.first}
        max={camera.film.last()}
        value="{camera.shot_number else camera.film.last()}"
        on.input={if value.to_int() is some(number) { camera.rewind(number) }}
      />
    </div>
    <button
      class="clock"
      aria-label="Go live"
      disabled={camera.shot_number is none}
      on.click={camera.go_live()}
    >
      if camera.shot_number is some(number) {
        "{(F64(number) / F64(shots_per_second)).to_fixed(1)} s"
        <Icon name={icons.skip_forward}/>
      } else if play.game?.is_drilled() == true {
        "Stopped"
      } else {
        "Live"
      }
    </button>
  </div>
}

view Chart() {
  <svg viewBox="0 0 100 100" preserveAspectRatio="none" aria-hidden="true">
    <polygon points="0,100 {curve(camera.film.shots, shot => shot.average)} 100,100"/>
    if camera.probed_spot is some(spot) {
      <polyline points={curve(camera.film.shots, shot => shot.surface[spot])}/>
    }
  </svg>
  <small>"Whole wall · " <span>"Under the pointer"</span></small>
}

// Heights are logarithmic, so that a late, faint difference shows as well as an early one.
fn curve(shots: [Shot], warmth_in: fn(Shot) -> Int) -> Text {
  var points = ""
  for index, shot in shots {
    across = F64(index) / F64(max(shots.size - 1, 1))
    height = (1.0 + F64(warmth_in(shot)) / F64(degree)).ln() / F64(1 + lamp_warmth / degree).ln()
    points.add("{(across * 100.0).to_fixed(1)},{(100.0 - height * 100.0).to_fixed(1)} ")
  }

  points
}
