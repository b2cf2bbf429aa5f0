// The wall as it's opened: what's left of its plaster, what was behind that, and the falling
// flakes.
import gpu { Buffer }
import graphics { RenderPass }
import shading {
  Quad, Rgb, Rgba, Vec2, cos, direction, exp, fract, mix, noise, rgb, smoothstep, sqrt, vec2,
}
import ../grid { wall_size }
import ../peel { Flake, Peel, flake_at, flake_reach }
import ../shapes { to_box }
import ../things { Thing, brick_at, brick_size, plaster_layers }
import ./decor { floor_y, plaster_at }
import ./finds { shadow_offset }
import ./light { Light }
import ./paint { inside, mottle }

const gravity: F32 = 95

pub fn draw(
  edit pass: RenderPass,
  peel: Peel,
  things: [Thing],
  light: Light,
  is_phone_cracked: Bool,
) {
  deepest_first = Buffer.of(things.sorted_by(thing => -thing.depth))
  pass.draw_quads(
    Buffer.of([wall_size]),
    :replace,
    size => Quad.rectangle(size / 2, size, 0),
    (pixel, _) => {
      at = pixel.position_2d()
      light.show(remains_at(at, peel, deepest_first.items(), is_phone_cracked), at).opaque()
    },
  )

  pass.draw_quads(
    Buffer.of(peel.loose_flakes()),
    :alpha,
    flake => tumble(flake, peel.age_of(flake), peel.hole),
    (pixel, flake) => {
      color = try piece_of(flake, flake.center() + (pixel.uv * 2 - 1) * flake_reach)
      light.show(color.rgb(), pixel.position_2d()).with_alpha(color.a)
    },
  )
}

fn remains_at(at: Vec2, peel: Peel, things: [Thing], is_phone_cracked: Bool) -> Rgb {
  gone = peel.layers_gone(at)
  var color = if gone < F32(plaster_layers) { cracking_at(at, gone, peel) } else { masonry_at(at) }
  for thing in things {
    if F32(thing.depth) > gone { continue }
    var found = finds.color_at(thing, at, peel.seconds)
    if thing.kind == :phone and is_phone_cracked {
      found = finds.cracked(found, at - peel.hole, thing.distance(at))
    }

    color = color * (1 - found.a) + found.rgb()
  }

  // Thicker plaster casts a shadow, and so does the edge of the opening.
  if peel.layers_gone(at - shadow_offset) < gone { color *= 0.5 }
  color * (1 - smoothstep(gone * 0.4 + 0.01, 0, min(at.x, at.y * 0.7)) * 0.7)
}

// Each coat under the finish is darker than the last, so the opening has terraces that show its
// depth.
fn coat_at(at: Vec2, layer: F32) -> Rgb {
  if layer == 0 { return plaster_at(at) }
  darkening = (rgb(0.52, 0.66, 0.8) * (1 - layer)).map(exp)
  rgb(0.98, 0.88, 0.7) * darkening * (0.8 + noise(at * 2.6 + layer) * 0.3)
}

// Cracks open around a flake just before it falls.
fn cracking_at(at: Vec2, layer: F32, peel: Peel) -> Rgb {
  (flake, from_edge) = flake_at(at, layer)
  strain = smoothstep(-0.8, 0, peel.age_of(flake))
  coat_at(at, layer) * (1 - inside(from_edge - 0.1 * strain) * strain * 0.8)
}

fn masonry_at(at: Vec2) -> Rgb {
  (brick, offset) = brick_at(at)
  rough = mottle(at * 1.1)
  outline = to_box(offset, brick_size / 2 - 0.5, 0.4) + (rough - 0.5) * 0.4
  shaded = to_box(offset - shadow_offset * 0.5, brick_size / 2 - 0.5, 0.4)
  clay = rgb(0.13, 0.045, 0.035).mix(rgb(0.3, 0.1, 0.055), noise(brick * 7)) * (0.65 + rough * 0.7)
  mortar = rgb(0.27, 0.24, 0.2) * (0.35 + 0.65 * smoothstep(-0.2, 0.4, shaded))
  dust = smoothstep(0.5, 0.9, mottle(at * 0.13) + (rough - 0.5) * 0.4) * 0.4
  mortar.mix(clay, inside(outline)).mix(rgb(0.4, 0.35, 0.3), dust)
}

// A flake turns over and crumbles as it falls, and ends lying flat on the floor.
fn tumble(flake: Flake, age: F32, hole: Vec2) -> Quad {
  (start, dice) = (flake.center(), (flake.dice() * 37).map(fract))
  drop = floor_y + 0.2 - flake.layer * 0.3 + dice.y.powi(3) * 6.5 - start.y
  fall_seconds = sqrt(2 * max(drop, 1) / gravity)
  fallen = min(age / fall_seconds, 1)
  drift = (start - hole).normalize_or_zero().x * 5 + (dice.x - 0.5) * 8

  turn = direction((dice.x - 0.5) * 6 * fallen) * flake_reach * mix(1, 0.2 + dice.x * 0.3, fallen)
  squash = vec2(1, mix(cos(fallen * fallen * dice.y * 6), 0.45, fallen.powi(4)))
  Quad {
    center: start + vec2(drift * fall_seconds, drop * fallen) * fallen,
    across: turn * squash,
    down: turn.perpendicular() * squash,
  }
}

// `at` is where this part of the flake was on the wall. It's none if that was another flake's.
fn piece_of(flake: Flake, at: Vec2) -> Rgba? {
  if to_box(at - wall_size / 2, wall_size / 2, 0) > 0 { return none }
  (owner, from_edge) = flake_at(at, flake.layer)
  if owner != flake { return none }
  edged = coat_at(at, flake.layer) * (0.5 + 0.6 * smoothstep(0.1, 0.35, from_edge))
  edged.with_alpha(inside(0.07 - from_edge))
}
