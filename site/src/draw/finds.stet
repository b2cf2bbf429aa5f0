// How the hidden things look once they're uncovered, before they're lit.
import shading {
  Rgb, Rgba, Vec2, cos, exp, fract, noise, rgb, saturate, sin, smoothstep, sqrt, transparent, vec2,
}
import ../shapes { to_box, to_segment }
import ../things { Thing, pipe_radius }
import ./paint { inside, mottle, over, shadow }

// The light comes from the top left, so shadows fall this way.
pub const shadow_offset = vec2(0.5, 0.7)

// This is premultiplied, and takes in the thing's shadow.
pub fn color_at(thing: Thing, at: Vec2, time: F32) -> Rgba {
  distance = thing.distance(at)
  if distance > 3 { return transparent }
  shaded = thing.distance(at - shadow_offset)
  under = shadow(shaded, 0.9)
  match thing.kind {
    :pipe => pipe(under, thing, at, distance, shaded)
    :hollow =>
      over(transparent, hollow(at - thing.middle(), shaded), distance + noise(at) * 0.5 - 0.25)
    :phone => over(under, phone(thing.local(at), distance, time), distance)
    :cover => over(under, cover(thing.local(at), distance, shaded), distance)
  }
}

// Copper, with a brass elbow soldered on at each bend.
fn pipe(under: Rgba, thing: Thing, at: Vec2, distance: F32, shaded: F32) -> Rgba {
  from_bend =
    min((at - thing.first_bend).max_abs_component(), (at - thing.second_bend).max_abs_component())
  elbow = inside(from_bend - 3.4)
  outline = distance - elbow * 0.3
  roundness = sqrt(saturate(-outline / pipe_radius))
  gleam = exp(-(distance + 1.05).powi(2) * 14) * smoothstep(0, 0.4, shaded - distance)

  tarnish = smoothstep(0.58, 0.8, mottle(at * 0.4))
  copper = rgb(0.85, 0.25, 0.08).mix(rgb(0.12, 0.42, 0.33), tarnish * 0.8)
  metal = copper
    .mix(rgb(0.75, 0.5, 0.12), elbow)
    .mix(rgb(0.6, 0.6, 0.62), inside((from_bend - 3.5).abs() - 0.2))
  over(under, metal * (0.1 + roundness * 0.9) + rgb(1.3, 0.95, 0.7) * gleam, outline)
}

// A dark pocket with a cobweb across it.
fn hollow(at: Vec2, shaded: F32) -> Rgb {
  cave = rgb(0.07, 0.045, 0.035) * (0.08 + smoothstep(0, -4, shaded) * mottle(at * 0.8))
  spokes = sin(at.y.atan2(at.x + 0.0001) * 4.5 + 0.8).abs()
  rings = (fract(at.length() * (0.8 + spokes * 0.07)) - 0.5).abs()
  cave + inside(min(rings, spokes * at.length() / 4.5) - 0.01) * 0.2 * noise(at * 0.4)
}

// It's still ringing, so its screen is far brighter than the light that falls on it.
fn phone(at: Vec2, distance: F32, time: F32) -> Rgb {
  var screen = rgb(0.05, 0.75, 1.5).mix(rgb(0.12, 0.08, 0.7), smoothstep(-6, 5, at.y))
  head = (at - vec2(0, -3.4)).length() - 0.7
  shoulders = max((at - vec2(0, -1.3)).length() - 1.25, at.y + 1.5)
  name = min(
    to_segment(at, vec2(-1.5, -0.3), vec2(1.5, -0.3)),
    to_segment(at, vec2(-0.8, 0.6), vec2(0.8, 0.6)),
  ) - 0.15
  screen = screen.mix(rgb(3, 3, 3), inside(min(min(head, shoulders), name)))
  screen = screen.mix(rgb(2.5, 0.06, 0.05), inside((at - vec2(-1.4, 4)).length() - 0.75))
  screen =
    screen.mix(rgb(0.05, 2, 0.2), inside((at - vec2(1.4, 4)).length() - 0.8 - sin(time * 7) * 0.12))

  glass = max(distance + 0.5, -to_box(at - vec2(0, -6), vec2(1.1, 0.5), 0.4))
  rgb(0.35, 0.36, 0.4)
    .mix(rgb(0.005, 0.005, 0.008), inside(distance + 0.18))
    .mix(screen, inside(glass))
}

// The screen is dead near the hole, and cracks run from there to the edge of the glass.
pub fn cracked(whole: Rgba, from_hole: Vec2, distance: F32) -> Rgba {
  (out, glass) = (from_hole.length(), distance + 0.5)
  turn = from_hole.y.atan2(from_hole.x + 0.0001) + (noise(from_hole * 0.7) - 0.5) * 0.3
  spokes = sin(turn * 4.5 + sin(turn * 2) * 1.6).abs() * out / 4.5
  shards = out - 4.2 - sin(turn * 3 + 1) * 0.8 + spokes * 1.5
  dead = over(whole, rgb(0.01, 0.01, 0.03), max(shards, glass))
  over(dead, rgb(1.4, 1.6, 1.8), max(spokes - 0.05, glass))
}

// A galvanized lid with a raised rim and two screws.
fn cover(at: Vec2, distance: F32, shaded: F32) -> Rgb {
  rim = smoothstep(-1.3, -0.9, distance) * cos(distance * 3.5) * (shaded - distance) * 0.8
  steel = rgb(0.36, 0.41, 0.47) * (0.65 + mottle(at * 1.1) * 0.6 + rim)
  screw = vec2(at.x.abs() - 2.2, at.y)
  groove = min((screw.length() - 0.65).abs(), to_segment(screw, vec2(-0.3, -0.3), vec2(0.3, 0.3)))
  steel * (1 - inside(groove - 0.09) * 0.85)
}
