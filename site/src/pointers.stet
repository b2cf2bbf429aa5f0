// The mouse, fingers and pens on the wall. Each lands, may move, and then lifts or is canceled.
import browser
import shading { Vec2, vec2 }
import ./aim
import ./framing
import ./play

const most_slip_pixels: F32 = 10

// Of several pointers on the wall, only the one that landed last is followed.
data Press { id: Int, tap: Tap? }

var press: Press? = none

// A finger or a pen that lands with the drill in hand may be starting a swipe. So `land` only notes
// it as a tap, and `lift` drills there, unless `check_tap` has dropped it in between. `at` is where
// it landed on the wall, and `pixel` where that is in the window.
data Tap { at: Vec2, pixel: Vec2 }

type Motion = lands(is_primary: Bool) | moves_to(pixel: Vec2) | is_gone

// A tap has to stay alone and keep still. A finger that lands while another is down isn't primary.
fn check_tap(id: Int, motion: Motion) {
  if edit @press is some(followed) and followed.tap is some(tap) {
    is_spoiled = match motion {
      :lands(is_primary) => id != followed.id or not is_primary
      :moves_to(pixel) => id == followed.id and (pixel - tap.pixel).length() > most_slip_pixels
      :is_gone => true
    }

    if is_spoiled { followed.tap = none }
  }
}

// A second finger needn't be on the wall.
task watch_the_whole_page {
  document.on_pointerdown(event => check_tap(event.pointer_id, :lands(event.is_primary)))
}

// Another finger's stroke ends first, or the lamp would be dragged from there to here.
pub fn land(event: PointerEvent) {
  claim before play.press(_) { not (event.touch or event.pen) or old play.tool != :drill }

  if event.button != 0 { return }
  (at, is_tap) = (place_of(event), play.tool == :drill and (event.touch or event.pen))
  play.release()
  tap = if is_tap { some(Tap { at, pixel: window_pixel_of(event) }) } else { none }
  @press = Press { id: event.id, tap }
  play.move_to(at)
  if not is_tap { aim.use_tool(at) }
}

pub fn move(event: PointerEvent) {
  check_tap(event.id, :moves_to(window_pixel_of(event)))
  if is_followed(event) { play.move_to(place_of(event)) }
}

pub fn lift(event: PointerEvent) {
  check_tap(event.id, :moves_to(window_pixel_of(event)))
  if is_followed(event) and @press?.tap is some(tap) and play.tool == :drill {
    play.move_to(tap.at)
    aim.use_tool(tap.at)
  }

  forget(event)
}

// This ends a press without drilling, which is all that happens if the browser cancels it.
pub fn forget(event: PointerEvent) {
  check_tap(event.id, :is_gone)
  if not is_followed(event) { return }
  @press = none
  play.release()
}

fn is_followed(event: PointerEvent) -> Bool { @press is none or @press?.id == event.id }

fn place_of(event: PointerEvent) -> Vec2 {
  framing.place_of(vec2(F32(event.x), F32(event.y)), vec2(F32(event.width), F32(event.height)))
}

fn window_pixel_of(event: PointerEvent) -> Vec2 { vec2(F32(event.client_x), F32(event.client_y)) }
