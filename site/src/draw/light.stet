// The light in the room: dusk, the last sun through a window, and the player's lamp.
import shading { Rgb, Vec2, exp, noise, rgb, sin, smoothstep, vec2 }
import ../shapes { to_box, to_segment }

pub const lamp_color = rgb(1, 0.42, 0.13)

// The lamp shines from a line, whose ends are at one place for the hand lamp. It's off if `reach`
// is 0.
pub data Light {
  time: F32,
  exposure: F32,
  top: Vec2 = Vec2.zero(),
  bottom: Vec2 = Vec2.zero(),
  reach: F32 = 0,
}

// How a color looks in this light. Bright ones fade gently toward white, as they do on film.
pub fn Light.show(self, color: Rgb, at: Vec2) -> Rgb {
  (color * @falling_on(at)).map(amount => 1 - exp(-amount * @exposure))
}

fn Light.falling_on(self, at: Vec2) -> Rgb {
  from_middle = (at - vec2(44, 30)) / vec2(78, 64)
  dusk = rgb(0.47, 0.48, 0.52) * (0.16 + exp(-from_middle.length_squared() * 1.3))
  dusk + rgb(0.8, 0.56, 0.27) * @through_window(at) + lamp_color * (@lamp_on(at) * 3.4)
}

fn Light.lamp_on(self, at: Vec2) -> F32 {
  if @reach == 0 { return 0 }
  reaches = to_segment(at, @top, @bottom) / @reach
  smoothstep(1.05, 0.1, reaches) + 0.16 / (1 + reaches * reaches)
}

// Four slanting panes, with the shadow of a tree stirring in them.
fn Light.through_window(self, at: Vec2) -> F32 {
  slanted = vec2(at.x - 27, at.y - 19 - at.x * 0.3)
  panes = to_box(slanted.abs() - vec2(11, 12), vec2(9.8, 10.8), 0.5)
  if panes > 1.2 { return 0 }
  sway = vec2(sin(@time * 0.7 + at.y * 0.07), sin(@time * 0.45 + at.x * 0.1)) * 0.3
  leaves = noise(slanted.rotate(vec2(0.8, 0.6)) * 0.55 + sway) + noise(at * 0.17 + sway * 0.4)
  clearing = (slanted - vec2(24, -24)).length() / 27
  smoothstep(1.2, -0.9, panes) * smoothstep(1.5, 1.95, leaves + clearing)
}
