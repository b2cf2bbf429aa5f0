// The two lamps, seen from behind as they face the wall. Their colors are premultiplied.
import shading { Rgba, Vec2, cos, exp, rgb, saturate, sin, smoothstep, sqrt, vec2 }
import ../shapes { to_box, to_segment }
import ./light { Light, lamp_color }
import ./paint { over, shadow }

const rubber = rgb(0.015, 0.014, 0.016)
const enamel = rgb(0.3, 0.025, 0.015)
const white_hot = rgb(1, 0.88, 0.6)

pub fn color_at(at: Vec2, light: Light) -> Rgba {
  if light.top == light.bottom { hand_lamp(at - light.top, light.time) } else { tube(at, light) }
}

// `at` is measured from the middle of the shade.
fn hand_lamp(at: Vec2, time: F32) -> Rgba {
  radius = at.length()
  var color = (white_hot * (0.8 * exp(-max(radius - 4.5, 0) * 0.55))).with_alpha(0)
  color = over(color, rubber, to_cable(at - vec2(0, 10), time))
  grip = rubber * (2.5 + sin(at.y * 7) - at.x * 1.5)
  color = over(color, grip, to_segment(at, vec2(0, 4), vec2(0, 10)) - 0.9)
  color = over(color, white_hot, radius - 4.7)

  dome = sqrt(saturate(1 - radius * radius / 20))
  gleam = smoothstep(2.2, 0, (at + vec2(1.6, 1.9)).length()).powi(2) * 0.25
  color = over(color, enamel * (0.25 + dome - at.y * 0.06) + gleam, radius - 4.4)
  vents = max((radius - 2.3).abs() - 0.45, (0.4 - cos(at.y.atan2(at.x + 0.0001) * 12)) * 0.2)
  color = over(color, lamp_color.mix(white_hot, 0.4), vents)
  over(color, rubber * (3 - at.y), radius - 1.3)
}

// The cable hangs from the origin, and swings more the further down it is.
fn to_cable(at: Vec2, time: F32) -> F32 {
  swing = sin(at.y * 0.09 - time * 1.5) * at.y * 0.1 - at.y * at.y * 0.003
  max((at.x - swing).abs() - 0.25, -at.y)
}

fn tube(at: Vec2, light: Light) -> Rgba {
  local = at - light.top.mix(light.bottom, 0.5)
  half_height = (light.bottom.y - light.top.y) / 2
  housing = to_box(local, vec2(1.7, half_height + 1.5), 1)
  var color = (white_hot * (0.8 * exp(-max(housing, 0) * 0.6))).with_alpha(0)

  // It stands on a pole, over a foot with two wheels.
  foot = vec2(local.x.abs(), local.y - half_height - 13)
  color += shadow(to_box(foot - vec2(0, 2), vec2(6, 0.4), 0.4), 0.8)
  color = over(color, rubber * 4, to_segment(foot, vec2(0, -12), Vec2.zero()) - 0.45)
  color = over(color, rubber * 4, to_segment(foot, Vec2.zero(), vec2(4.5, 0.4)) - 0.4)
  color = over(color, rubber, (foot - vec2(4.5, 1)).length() - 1)

  color = over(color, white_hot, housing - 0.25)
  color = over(color, enamel * (1.2 - (local.x + 0.4).powi(2) * 0.22), housing)
  vents = max(to_box(local, vec2(0.8, half_height), 0), (0.5 - cos(local.y * 3.5)) * 0.3)
  over(color, lamp_color.mix(white_hot, 0.4), vents)
}
