// Draws one frame, from the wall outward.
import browser
import graphics { Frame }
import shading { black, vec2 }
import ../framing
import ../game { Game, Lamp }
import ../grid { wall_size }
import ../guesses { Outcome }
import ../lamp { hand_reach, tube_reach, tube_x }
import ../peel { Peel }
import ../things { Depth }
import ./decor
import ./drill
import ./lamps
import ./light { Light }
import ./opening
import ./spills
import ./thermal { Screen }

pub fn draw(canvas: HTMLCanvasElement, game: Game, screen: Screen, peel: Peel?, time: F32) {
  frame = Frame.new(canvas)
  camera = framing.fit(vec2(F32(frame.width), F32(frame.height)))
  paper = decor.paper_in(game.room())

  // The room dims around the thermal view.
  light = lit_by(game.lamp, Light { time, exposure: 1.35 - screen.raised * 0.8 })
  frame.render_to_screen(black, (edit pass) => {
    pass.camera = camera
    pass.fill(pixel => light.show(decor.color_at(pixel.position_2d(), paper), pixel.position_2d()))
    if peel is some(begun) {
      things = game.revealed()
      outcome = game.guesses.outcome(things)
      opening.draw(edit pass, begun, things, light, outcome == :cracked_phone)
      drill.draw(edit pass, begun, has_fallen_away(begun, outcome, game.guesses.stop))
      spills.draw(edit pass, begun, game.guesses.struck(things)?.kind)
    }

    if light.reach > 0 {
      pass.fill_with_alpha(:premultiplied, pixel => lamps.color_at(pixel.position_2d(), light))
    }

    thermal.draw(edit pass, screen)
  })
}

// A hole that's all in plaster goes with it, or what lies behind would look drilled.
fn has_fallen_away(peel: Peel, outcome: Outcome, stop: Depth?) -> Bool {
  outcome is :plaster | :unscratched_phone
    and stop is some(depth)
    and peel.layers_gone(peel.hole) >= F32(depth)
}

fn lit_by(lamp: Lamp, dusk: Light) -> Light {
  if lamp.place() is some(at) {
    return Light { ..dusk, top: at, bottom: at, reach: hand_reach }
  }

  :sweeping(tick) = lamp else return dusk
  x = tube_x(F32(tick))
  Light { ..dusk, top: vec2(x, 0), bottom: vec2(x, wall_size.y), reach: tube_reach }
}
