// The thermal view, and the camera that stands on the floor with the same picture on its screen.
// This module is given shades and a palette, and knows nothing else about the wall.
import gpu { Buffer }
import graphics { Grid, RenderPass }
import shading { Quad, Rgb, Rgba, Vec2, mix, rgb, vec2 }
import ../grid { columns, rows, wall_size }
import ../palettes { Palette, pick }
import ../scale { Shade, brightest }
import ../shapes { to_box, to_segment }
import ./paint { over, shadow }

const small_screen = vec2(87, 69.4)
const small_size = wall_size * 0.14

// As `raised` goes from 0 to 1, the picture grows from the camera's screen until it covers the
// wall.
pub data Screen { shades: List<Shade>, palette: Palette, raised: F32 }

pub fn draw(edit pass: RenderPass, screen: Screen) {
  pass.draw_quads(
    Buffer.of([small_screen]),
    :premultiplied,
    center => Quad.square(center, 12),
    (pixel, center) => camera_body(pixel.position_2d() - center),
  )

  levels = screen.shades.map(shade => F32(shade) / F32(brightest))
  var picture = Grid.filled(columns, rows, F32(0))
  picture.cells = Buffer.of(levels)
  colors = screen.palette.colors()
  pass.draw_quads(
    Buffer.of([0, screen.raised]),
    :replace,
    raised => Quad.rectangle(
      small_screen.mix(wall_size / 2, raised),
      small_size.mix(wall_size, raised),
      0,
    ),
    (pixel, _) => pick(colors, picture.sample(pixel.uv, mix)).map(light_of).opaque(),
  )
}

// The amount of light that a screen gives for an sRGB value.
fn light_of(value: F32) -> F32 {
  if value <= 0.04045 { value / 12.92 } else { ((value + 0.055) / 1.055).pow(2.4) }
}

// `at` is measured from the middle of its screen.
fn camera_body(at: Vec2) -> Rgba {
  (dark, yellow) = (rgb(0.014, 0.014, 0.017), rgb(0.5, 0.28, 0.01))
  stand = vec2((at.x - 1).abs(), at.y)
  var color = shadow(to_box(stand - vec2(0, 7.7), vec2(8, 0.4), 0.4), 1)
  color = over(color, dark, to_segment(stand, vec2(0, 5), vec2(5, 7.5)) - 0.35)

  body = to_box(at - vec2(1, 0), vec2(9.2, 5.6), 1.6)
  color = over(color, yellow * (0.55 - at.y * 0.04 - max(body, -0.5)), body)
  color = over(color, dark, body + 0.75)
  for button in 0..3 {
    tint: Rgb = if button == 0 { rgb(0.6, 0.03, 0.02) } else { dark * 6 }
    color = over(color, tint, (at - vec2(8.1, F32(button) * 2.2 - 2.2)).length() - 0.6)
  }

  color
}
