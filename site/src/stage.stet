// The canvas, with what's drawn over it. It passes its events on to the pointers and the keys.
import browser
import ./frames
import ./hint { Hint }
import ./keys
import ./overlay { Overlay }
import ./play
import ./pointers

pub view Stage() {
  <div class="stage">
    <canvas
      id="wall"
      role="application"
      aria-label="A patch of fresh plaster. Drag across it to warm it, or hold Space and use the arrow keys."
      on.mount={frames.draw_on(element)}
      on.pointerdown={pointers.land(event)}
      on.pointermove={pointers.move(event)}
      on.pointerup={pointers.lift(event)}
      on.pointercancel={pointers.forget(event)}
      on.pointerleave={if not event.touch { play.leave() }}
      tabindex="0"
      on.keydown={keys.steer(event)}
      on.keyup={keys.lift_key(event)}
      on.blur={play.release()}
    ></canvas>
    <Overlay/>
    <Hint/>
    if frames.has_gpu == false {
      <p class="notice" role="alert">"This page needs WebGPU."</p>
    } else if play.game is none {
      <p class="notice" role="status">"The plaster is drying…"</p>
    }
  </div>
}
