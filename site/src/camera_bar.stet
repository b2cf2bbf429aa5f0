// The thermal camera's controls and readings, under the wall.
import icons { Icon }
import ./camera
import ./palettes { Palette, pick }
import ./scale { End, celsius }
import ./timeline { Timeline }

const legend_steps = 64

pub view CameraBar() {
  <section class="camera" aria-label="Thermal camera">
    <div class="row">
      <div class="segmented" role="group" aria-label="View">
        <button aria-pressed={not camera.is_up} on.click={camera.set_up(false)}>
          <Icon name={icons.eye}/>"Eye"
        </button>
        <button aria-pressed={camera.is_up} on.click={camera.set_up(true)}>
          <Icon name={icons.thermometer}/>"Thermal"
        </button>
      </div>
      <button aria-pressed={camera.is_close} on.click={camera.toggle_close()}>
        <Icon name={icons.scan_search}/>"Close look"
      </button>
      // A select would keep the game's keys for itself.
      <div class="segmented" role="group" aria-label="Palette">
        for palette in Palette.all {
          <button aria-pressed={camera.palette == palette} on.click={choose(palette)}>
            {palette.label}
          </button>
        }
      </div>
      <Legend/>
    </div>
    <Timeline/>
  </section>
}

// The arrow keys and Space need the focus to be on the wall.
fn choose(palette: Palette) {
  camera.set_palette(palette)
  Window.focus("wall")
}

view Legend() {
  live colors = camera.palette.colors()
  live ends = camera.legend_ends()

  <div class="legend">
    <span class="coolest">{label_of(@ends.coolest, "≤")}</span>
    <svg viewBox="0 0 {legend_steps} 1" preserveAspectRatio="none" aria-hidden="true">
      for step in 0..legend_steps {
        color = pick(@colors, F32(step) / F32(legend_steps - 1)) * 255
        <rect x={step} width="2" height="1" fill="rgb({color.r} {color.g} {color.b})"/>
      }
    </svg>
    <span class="warmest">{label_of(@ends.warmest, "≥")}</span>
  </div>
}

fn label_of(end: End, beyond: Str) -> Text {
  if end.is_open { "{beyond} {celsius(end.warmth)}" } else { celsius(end.warmth) }
}
