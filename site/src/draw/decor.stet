// The room around the wall: its paper, its skirting board and its floor, before they're lit.
import shading { Rgb, Vec2, cos, floor, fract, modulo, noise, rgb, sin, smoothstep, srgb, vec2 }
import ../grid { wall_size }
import ../rooms { Room }
import ../shapes { to_box }
import ./paint { inside, mottle }

const skirting_y: F32 = 65.5
pub const floor_y: F32 = 71.5

// The paper has a flower with this many petals in each gap of a trellis.
pub data Paper { color: Rgb, petals: F32 }

pub table paper_in(room: Room) -> Paper {
  :hallway  => Paper { color: srgb(0x2c6663), petals: 4 }
  :kitchen  => Paper { color: srgb(0x8a6d26), petals: 8 }
  :nursery  => Paper { color: srgb(0x575c96), petals: 5 }
  :bathroom => Paper { color: srgb(0x2c6286), petals: 3 }
  :study    => Paper { color: srgb(0x752f38), petals: 6 }
  :attic    => Paper { color: srgb(0x4d5c38), petals: 7 }
}

// The face of the fresh plaster. It knows nothing of what's behind it, so it can give nothing away.
pub fn plaster_at(at: Vec2) -> Rgb {
  drying = mottle(at * 0.06)
  trowel = noise(vec2(at.x * 0.07, (at.y + sin(at.x * 0.09 + drying * 5) * 6) * 0.45))
  grit = noise(at * 3.7) * 0.05 + smoothstep(0.45, 0.75, trowel) * 0.07
  rgb(0.56, 0.36, 0.28).mix(rgb(0.74, 0.56, 0.46), smoothstep(0.15, 0.8, drying)) * (0.93 + grit)
}

pub fn color_at(at: Vec2, paper: Paper) -> Rgb {
  if at.y > floor_y { return floor_at(at) }
  if at.y > skirting_y { return skirting_at(at) }

  // The paper has been torn back from the plaster, and tape marks the part that's surveyed.
  outside = to_box(at - wall_size / 2, wall_size / 2, 0)
  if outside < -0.2 { return plaster_at(at) }
  torn = 1.6 + mottle(at * 0.2) * 3.2 - outside
  bare = plaster_at(at) * (0.6 + 0.35 * smoothstep(0, 0.7, torn))
  backing = bare.mix(rgb(0.8, 0.76, 0.66), inside(torn))
  papered = backing.mix(paper.pattern_at(at), inside(torn + noise(at * 0.5) * 0.6))
  papered.mix(rgb(0.05, 0.22, 0.56) * (0.85 + noise(at * 2.5) * 0.3), inside(to_tape(at)))
}

fn to_tape(at: Vec2) -> F32 {
  corner = (at - wall_size / 2).abs() - wall_size / 2
  along_sides = max((corner.x - 0.6).abs() - 0.6, corner.y - 2.4)
  min(along_sides, max((corner.y - 0.6).abs() - 0.6, corner.x - 2.8))
}

fn Paper.pattern_at(self, at: Vec2) -> Rgb {
  diagonal = vec2(at.x / 9 + at.y / 13, at.x / 9 - at.y / 13).map(fract) - 0.5
  from_flower = vec2((diagonal.x + diagonal.y) * 4.5, (diagonal.x - diagonal.y) * 6.5)
  turn = from_flower.x.atan2(0.0001 - from_flower.y)
  flower = from_flower.length() - 1.25 - 0.55 * cos(turn * @petals)
  trellis = (0.5 - diagonal.max_abs_component()) * 7 - 0.08
  print = min(trellis, max(flower, 0.35 - from_flower.length()))
  @color.mix(@color * 1.3 + rgb(0.13, 0.11, 0.05), inside(print)) * (0.85 + noise(at * 0.13) * 0.3)
}

fn skirting_at(at: Vec2) -> Rgb {
  down = at.y - skirting_y
  molding = cos(down * 5.5) * 0.3 * smoothstep(2.2, 1.4, down)
  brush = noise(at * vec2(0.1, 3)) * 0.08
  rgb(0.56, 0.54, 0.48) * (0.85 + molding + brush)
    * (0.35 + 0.65 * smoothstep(0, 0.5, floor_y - at.y))
}

// The boards run toward the viewer, and so spread apart down the picture.
fn floor_at(at: Vec2) -> Rgb {
  down = at.y - floor_y
  across = (at.x - wall_size.x / 2) / (9 + down * 0.4)
  board = floor(across)
  grain = mottle(vec2(across * 9, down * 0.12 + board * 7.3))
  gap = smoothstep(0.5, 0.47, (modulo(across, 1) - 0.5).abs())
  wood =
    rgb(0.16, 0.07, 0.03).mix(rgb(0.42, 0.22, 0.09), grain * 0.6 + noise(vec2(board * 3, 0)) * 0.4)
  wood * (0.3 + 0.7 * gap) * (0.5 + 0.5 * smoothstep(0, 2.5, down))
}
