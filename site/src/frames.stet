// Finds a GPU, and for as long as there is one, moves the game on and draws it on each frame.
import browser
import gpu
import graphics
import ./camera
import ./draw/scene
import ./draw/thermal
import ./play

// A hidden tab gets no frames, so the gap between two is limited to this.
const longest_frame_seconds = 0.25

var screen: HTMLCanvasElement? = none
pub var has_gpu: Bool? = none

pub fn draw_on(canvas: HTMLCanvasElement) { @screen = canvas }

// A browser may take its GPU away, as after a long sleep, and then have none for a while.
task find_gpu {
  loop {
    @has_gpu = await gpu.start()
    if @has_gpu == true {
      await gpu.lost()
      @has_gpu = none
    }

    await sleep(2s)
  }
}

task animate {
  run while @has_gpu == true and @screen is some(canvas)

  var last_frame = await Window.next_frame()
  loop {
    now = await Window.next_frame()
    elapsed = min((now - last_frame) / 1000.0, longest_frame_seconds)
    play.advance(elapsed)
    camera.advance(elapsed)
    last_frame = now
    graphics.resize_to_display(canvas, most_pixels: 2_500_000)
    draw_frame(canvas)
  }
}

pub fn draw_frame(canvas: HTMLCanvasElement) {
  // The thermal view is drawn from what the camera has just given, and from nothing else.
  claim before thermal.draw(_, drawn) {
    last camera.screen returned given and identical(given, drawn)
  }

  if play.game is some(game) {
    scene.draw(canvas, game, camera.screen(), play.peel, F32(play.seconds))
  }
}
