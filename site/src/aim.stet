// The one way in which a pointer or a key uses the tool that's in hand.
import shading { Vec2 }
import ./camera
import ./frames
import ./play

// Any tool but the lamp only moves the aim, if that's somewhere else.
pub fn use_tool(at: Vec2) {
  // Nothing is marked or drilled unless the wall is being drawn, and the aim was already there.
  claim before play.press(place) {
    old frames.has_gpu == true and (old play.tool == :lamp or old play.pointer == place)
  }

  // A tap may be over before the next frame, so the camera hears of each press at once.
  claim after play.press(_) returned _ { camera.follow_the_lamp called }

  if frames.has_gpu != true { return }
  if play.tool == :lamp or play.pointer == at { play.press(at) } else { play.move_to(at) }
  camera.follow_the_lamp()
}
