// The two ways to warm a wall: a lamp that's moved by hand, and the standard sweep of a tube lamp
// that's as tall as the wall. Places are measured in cells from the wall's top left corner.
import math { pi }
import shading { Vec2, cos, smoothstep, vec2 }
import ./grid { center_of, columns, rows, spot_at, spots_near }
import ./heat { Share, whole }
import ./laws { only_front_gains }
import ./wall { Wall, ticks_per_second }

pub const hand_reach: F32 = 17
pub const tube_reach: F32 = 12
pub const sweep_ticks = 2 * ticks_per_second
pub const demonstration_ticks = 5 * ticks_per_second

// These are the shares of its warmth that each lamp gives, in a tick, to the spot right under it.
const hand_power: F32 = 36
const tube_power: F32 = 44

// A quick stroke is shone in steps that are no further apart than this, so that it has no gaps.
const step_spacing: F32 = 6

// Shines the hand lamp for one tick, in which it has moved in a straight line.
pub fn shine(edit wall: Wall, from: Vec2, to: Vec2) {
  claim wall.materials == old wall.materials and only_front_gains(old wall.heat, wall.heat)

  steps = ((to - from).length() / step_spacing).ceil().to_int_clamped(1, 12)
  for step in 1..=steps {
    center = from.mix(to, F32(step) / F32(steps))
    for spot in spots_near(center, hand_reach) {
      distance = (center_of(spot) - center).length()
      wall.warm(spot, share_at(distance, hand_reach, hand_power / F32(steps)))
    }
  }
}

// Shines the tube for one tick of the standard sweep.
pub fn sweep(edit wall: Wall, tick: Int) {
  claim wall.materials == old wall.materials and only_front_gains(old wall.heat, wall.heat)

  for column in 0..columns {
    share = share_at((F32(column) + 0.5 - tube_x(F32(tick))).abs(), tube_reach, tube_power)
    if share == 0 { continue }
    for row in 0..rows { wall.warm(spot_at(column, row), share) }
  }
}

// The tube starts and ends out of reach of the wall, so that every spot gets the same from it.
pub fn tube_x(tick: F32) -> F32 {
  (F32(columns) + 2 * tube_reach) * tick / F32(sweep_ticks) - tube_reach
}

// Where the hand lamp is as it shows a newcomer what to do, by winding down the wall.
pub fn demonstration_place(tick: Int) -> Vec2 {
  done = F32(tick) / F32(demonstration_ticks)
  vec2(F32(columns) * (0.5 - 0.42 * cos(done * 5 * pi)), F32(rows) * (0.05 + 0.9 * done))
}

fn share_at(distance: F32, reach: F32, power: F32) -> Share {
  (smoothstep(reach, reach * 0.2, distance) * power).round().to_int_clamped(0, whole)
}
