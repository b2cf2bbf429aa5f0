// How the plaster comes away after drilling. Each layer is broken into flakes, which fall in a ring
// that spreads from the hole. It all follows from the time, so there's no state to keep.
import shading { Vec2, floor, noise, vec2 }
import ./grid { wall_size }
import ./things { plaster_layers }

pub const drilling_seconds: F32 = 1.6
pub const flake_size: F32 = 6

// No part of a flake is further than this from its center.
pub const flake_reach: F32 = 7.8

const cells_per_second: F32 = 30
const seconds_per_layer: F32 = 0.7
const most_lateness: F32 = 0.25

// `seconds` counts from when the drill started.
pub data Peel { hole: Vec2, seconds: F32 }

// Each square of a grid has the center of one flake, which is all the plaster that's nearest to it.
pub data Flake { square: Vec2, layer: F32 }

// Two numbers from 0 to 1 that look random, and are always the same for a flake.
pub fn Flake.dice(self) -> Vec2 {
  number = ((@square.x + 4) + (@square.y + 4) * 32 + @layer * 1024).to_int_clamped(0, 65_535)
  once = u32(number) *% 0x9e3779b1
  twice = (once ^ (once >> 15)) *% 0x85ebca6b
  vec2(F32(twice >> 24), F32((twice >> 14) & 255)) / 256
}

pub fn Flake.center(self) -> Vec2 { (@square + @dice() * 0.7 + 0.15) * flake_size }

// The flake that a place is part of, and about how far the place is from its edge.
pub fn flake_at(at: Vec2, layer: F32) -> (Flake, F32) {
  ragged = at + (vec2(noise(at * 0.9), noise(at * 0.9 + 31)) - 0.5) * 0.7
  home = (ragged / flake_size).map(floor)
  var nearest = home, least: F32 = 99, second_least: F32 = 99
  for down in 0..3 {
    for across in 0..3 {
      square = home + vec2(F32(across), F32(down)) - 1
      distance = (Flake { square, layer }.center() - ragged).length()
      second_least = min(second_least, max(distance, least))
      if distance < least { (nearest, least) = (square, distance) }
    }
  }

  (Flake { square: nearest, layer }, (second_least - least) / 2)
}

// How long a flake has been loose. It's negative while the flake is on the wall.
pub fn Peel.age_of(self, flake: Flake) -> F32 {
  @since_ring_passed(flake.center(), flake.layer) - flake.dice().x * most_lateness
}

fn Peel.since_ring_passed(self, at: Vec2, layer: F32) -> F32 {
  @seconds - drilling_seconds - layer * seconds_per_layer - (at - @hole).length() / cells_per_second
}

// How many layers have fallen from a place. A flake is only looked for near its layer's ring.
pub fn Peel.layers_gone(self, at: Vec2) -> F32 {
  var gone: F32 = 0
  for _ in 0..plaster_layers {
    passed = @since_ring_passed(at, gone) * cells_per_second
    if passed < -flake_reach { break }
    is_near = passed < flake_reach + most_lateness * cells_per_second
    if is_near and @age_of(flake_at(at, gone).0) < 0 { break }
    gone += 1
  }

  gone
}

pub fn Peel.loose_flakes(self) -> List<Flake> {
  var flakes = List<Flake>()
  squares = wall_size / flake_size
  for layer in 0..plaster_layers {
    for down in -1..=squares.y.to_int_clamped() {
      for across in -1..=squares.x.to_int_clamped() {
        flake = Flake { square: vec2(F32(across), F32(down)), layer: F32(layer) }
        if @age_of(flake) >= 0 { flakes.push(flake) }
      }
    }
  }

  flakes
}

pub fn Peel.is_over(self) -> Bool {
  furthest = @hole + @hole.max(wall_size - @hole) + flake_reach
  @since_ring_passed(furthest, F32(plaster_layers - 1)) > most_lateness
}
