// Draws one frame, from the wall outward.
import browser
import graphics { Frame }
import shading { black, vec2 }
import ../framing
import ../game { Game, Lamp }
import ../grid { wall_size }
import ../lamp { hand_reach, tube_reach, tube_x }
import ./decor
import ./lamps
import ./light { Light, develop }
import ./thermal { Screen }

pub fn draw(canvas: HTMLCanvasElement, game: Game, screen: Screen, time: F32) {
  frame = Frame.new(canvas)
  camera = framing.fit(vec2(F32(frame.width), F32(frame.height)))
  light = light_of(game.lamp, time)
  paper = decor.paper_in(game.puzzle.room)
  dimming = 1 - screen.raised * 0.6
  frame.render_to_screen(black, (edit pass) => {
    pass.camera = camera
    pass.fill(pixel => {
      at = pixel.position_2d()
      develop(decor.color_at(at, paper) * light.falling_on(at) * dimming)
    })

    if light.reach > 0 {
      pass.fill_with_alpha(:premultiplied, pixel => lamps.color_at(pixel.position_2d(), light))
    }

    thermal.draw(edit pass, screen)
  })
}

fn light_of(lamp: Lamp, time: F32) -> Light {
  match lamp {
    :off => Light { time }
    :held(_, at) => Light { time, top: at, bottom: at, reach: hand_reach }
    :sweeping(tick) => {
      x = tube_x(F32(tick))
      Light { time, top: vec2(x, 0), bottom: vec2(x, wall_size.y), reach: tube_reach }
    }
  }
}
