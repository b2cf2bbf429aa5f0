// The canvas: it passes the pointer to the game, moves the game on, and draws it on each frame.
import browser
import gpu
import graphics
import shading { Vec2, vec2 }
import ./camera
import ./draw/scene
import ./draw/thermal
import ./framing
import ./grid { wall_size }
import ./hint { Hint }
import ./overlay { Overlay }
import ./play

// A hidden tab gets no frames, so the gap between two is limited to this.
const longest_frame_seconds = 0.25
const cells_per_key: F32 = 2
const most_slip_pixels: F32 = 10

var screen: HTMLCanvasElement? = none
var has_gpu: Bool? = none

// Of several fingers on the wall, only the one that pressed last is followed.
var pressing_id: Int? = none

// A finger that has landed with the drill in hand, and so far has been alone and kept still. `at`
// is where it landed on the wall, and `pixel` where that is in the window.
data Tap { id: Int, at: Vec2, pixel: Vec2 }

var tap: Tap? = none

// A browser may take its GPU away, as after a long sleep, and then have none for a while.
task find_gpu {
  loop {
    @has_gpu = await gpu.start()
    if @has_gpu == true {
      await gpu.lost()
      @has_gpu = none
    }

    await sleep(2s)
  }
}

task animate {
  run while @has_gpu == true and @screen is some(canvas)

  var last_frame = await Window.next_frame()
  loop {
    now = await Window.next_frame()
    elapsed = min((now - last_frame) / 1000.0, longest_frame_seconds)
    play.advance(elapsed)
    camera.advance(elapsed)
    last_frame = now
    graphics.resize_to_display(canvas, most_pixels: 2_500_000)
    draw_frame(canvas)
  }
}

pub fn draw_frame(canvas: HTMLCanvasElement) {
  // The thermal view is drawn from what the camera has just given, and from nothing else.
  claim before thermal.draw(_, drawn) {
    last camera.screen returned given and identical(given, drawn)
  }

  if play.game is some(game) {
    scene.draw(canvas, game, camera.screen(), play.peel, F32(play.seconds))
  }
}

fn place_of(event: PointerEvent) -> Vec2 {
  framing.place_of(vec2(F32(event.x), F32(event.y)), vec2(F32(event.width), F32(event.height)))
}

fn pixel_of(event: PointerEvent) -> Vec2 { vec2(F32(event.client_x), F32(event.client_y)) }

fn press(at: Vec2) {
  // Nothing is marked or drilled unless the wall is being drawn, and the aim was already there.
  claim before play.press(place) {
    old @has_gpu == true and (old play.tool == :lamp or old play.pointer == place)
  }

  // A tap may be over before the next frame, so the camera hears of each press at once.
  claim after play.press(_) returned _ { camera.follow_the_lamp called }

  if @has_gpu != true { return }
  if play.tool == :lamp or play.pointer == at { play.press(at) } else { play.move_to(at) }
  camera.follow_the_lamp()
}

// Another finger's stroke ends first, or the lamp would be dragged from there to here.
fn press_pointer(event: PointerEvent) {
  // A finger or a pen that has only just landed may be the start of a swipe.
  claim before play.press(_) { not (event.touch or event.pen) or old play.tool != :drill }

  (at, must_wait) = (place_of(event), play.tool == :drill and (event.touch or event.pen))
  play.release()
  @pressing_id = event.id
  play.move_to(at)
  if must_wait { @tap = Tap { id: event.id, at, pixel: pixel_of(event) } } else { press(at) }
}

// The other finger needn't be on the wall. One that lands while another is down isn't primary.
task watch_for_a_second_finger {
  document.on_pointerdown(event => {
    if not event.is_primary or @tap?.id != event.pointer_id { @tap = none }
  })
}

fn drop_tap_if_it_has_slipped(event: PointerEvent) {
  if @tap is some(tap) and tap.id == event.id {
    if (pixel_of(event) - tap.pixel).length() > most_slip_pixels { @tap = none }
  }
}

fn is_followed(event: PointerEvent) -> Bool { @pressing_id is none or @pressing_id == event.id }

fn move_pointer(event: PointerEvent) {
  drop_tap_if_it_has_slipped(event)
  if is_followed(event) { play.move_to(place_of(event)) }
}

fn lift_pointer(event: PointerEvent) {
  drop_tap_if_it_has_slipped(event)
  if @tap is some(tap) and tap.id == event.id and play.tool == :drill {
    play.move_to(tap.at)
    press(tap.at)
  }

  end_press(event)
}

fn end_press(event: PointerEvent) {
  @tap = none
  if not is_followed(event) { return }
  @pressing_id = none
  play.release()
}

table heading_of(key: Str) -> Vec2? {
  "ArrowLeft"  => vec2(-1, 0)
  "ArrowRight" => vec2(1, 0)
  "ArrowUp"    => vec2(0, -1)
  "ArrowDown"  => vec2(0, 1)
  else         => none
}

fn steer(event: KeyEvent) {
  at = play.pointer else (wall_size / 2)
  if heading_of(event.key) is some(heading) {
    event.prevent_default()
    play.move_to((at + heading * cells_per_key).max(vec2(1, 1)).min(wall_size - 1))
  } else if event.key == " " {
    event.prevent_default()
    if not event.repeat { press(at) }
  }
}

pub view Stage() {
  <div class="stage">
    <canvas
      id="wall"
      role="application"
      aria-label="A patch of fresh plaster. Drag across it to warm it, or hold Space and use the arrow keys."
      on.mount={@screen = element}
      on.pointerdown={if event.button == 0 { press_pointer(event) }}
      on.pointermove={move_pointer(event)}
      on.pointerup={lift_pointer(event)}
      on.pointercancel={end_press(event)}
      on.pointerleave={if not event.touch { play.leave() }}
      tabindex="0"
      on.keydown={steer(event)}
      on.keyup={if event.key == " " { play.release() }}
      on.blur={play.release()}
    ></canvas>
    <Overlay/>
    <Hint/>
    if @has_gpu == false {
      <p class="notice" role="alert">"This page needs WebGPU."</p>
    } else if play.game is none {
      <p class="notice" role="status">"The plaster is drying…"</p>
    }
  </div>
}
