// The drill, and the hole that it leaves.
import gpu { Buffer }
import graphics { RenderPass }
import shading { Quad, Rgba, Vec2, direction, rgb, sin, smoothstep, transparent, vec2 }
import ../guesses { bit_radius }
import ../peel { Peel, drilling_seconds }
import ../shapes { to_box, to_segment }
import ./paint { over, shadow }

const rubber = rgb(0.02, 0.02, 0.024)
const casing = rgb(0.01, 0.22, 0.24)

pub fn draw(edit pass: RenderPass, peel: Peel, has_fallen_away: Bool) {
  pass.draw_quads(
    Buffer.of([peel]),
    :premultiplied,
    it => Quad.square(it.hole, 45),
    (pixel, it) => color_at(pixel.position_2d() - it.hole, it.seconds, has_fallen_away),
  )
}

// The drill shakes as it sinks in, and is then pulled back until it has faded away.
fn color_at(at: Vec2, seconds: F32, has_fallen_away: Bool) -> Rgba {
  outline = at.length() - bit_radius * smoothstep(0, 0.4, seconds)
  rim = over(transparent, rgb(0.7, 0.65, 0.55), (outline - 0.05).abs() - 0.15)
  hole = if has_fallen_away { rim } else { over(rim, rubber * 0.1, outline) }
  withdrawn = smoothstep(drilling_seconds - 0.2, drilling_seconds + 0.2, seconds)
  if withdrawn == 1 { return hole }

  along = at.rotate(direction(sin(seconds * 70) * 0.008 - 0.35))
  sunk = seconds * 2.5 - withdrawn * 12
  tool =
    drill_at(along + vec2(sunk, 0), seconds) * (smoothstep(-0.3, 0.2, along.x) * (1 - withdrawn))
  hole * (1 - tool.a) + tool
}

// The drill from the side, with the tip of its bit at the origin.
fn drill_at(at: Vec2, seconds: F32) -> Rgba {
  body = to_box(at - vec2(20, 0), vec2(6.5, 2.9), 2.2)
  grip = to_segment(at, vec2(21, 2), vec2(22.6, 11)) - 1.8
  battery = to_box(at - vec2(21.6, 12.6), vec2(4.3, 1.8), 0.8)
  sheen = 1.1 - at.y * 0.25
  var color = shadow(min(min(body, grip), battery) - 0.6, 2)

  flutes = 0.35 + 0.25 * sin(at.x * 4 + at.y * 6 + seconds * 50)
  color = over(color, rgb(1, 1, 1.05) * flutes, to_segment(at, Vec2.zero(), vec2(10, 0)) - 0.5)
  color = over(
    color,
    rubber * (2.5 + sin(at.y * 6 + seconds * 60) * 1.5),
    to_box(at - vec2(11.6, 0), vec2(2.6, 1.8), 1),
  )
  color = over(color, rgb(0.6, 0.04, 0.02), to_box(at - vec2(19, 4.2), vec2(1.2, 1), 0.5))
  color = over(color, rubber * (1 - grip), grip)
  color = over(color, casing * 0.6, battery)
  color = over(color, casing * sheen, body)
  over(color, rubber, max(to_box(at - vec2(23, 0), vec2(1.8, 1.2), 0), sin(at.x * 6) * 0.2))
}
