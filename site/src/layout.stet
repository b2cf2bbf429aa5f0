// Scatters a room's things across its wall. It only proposes, and the survey decides.
import math { pi }
import random { Rng }
import shading { Vec2, direction, vec2 }
import ./grid { center_of, columns, rows, wall_size }
import ./rooms { Room }
import ./things { Depth, Kind, Thing }

// These are in cells: the plaster between two things, and how far a pipe runs on past the wall.
const least_gap: F32 = 3
const overrun: F32 = 6

const tries_for_each = 100

// Where two pipes cross, each has about this many spots near the other.
const most_crossing_spots = 50

// This is none if the things that came first left no room for a later one.
pub fn scatter(room: Room, phone_depth: Depth, edit rng: Rng) -> List<Thing>? {
  claim if result is some(things) { room.is_stocked_with(things) }
  claim if result is some(things) {
    every thing in things { thing.kind != :phone or thing.depth == phone_depth }
  }

  var things = List<Thing>()
  for kind in Kind.all {
    for _ in 0..room.count(kind) {
      things.push(try find_place(kind, room, phone_depth, things, edit rng))
    }
  }

  things
}

fn find_place(
  kind: Kind,
  room: Room,
  phone_depth: Depth,
  placed: [Thing],
  edit rng: Rng,
) -> Thing? {
  claim if result is some(thing) {
    thing.kind == kind and (kind != :phone or thing.depth == phone_depth)
  }

  for _ in 0..tries_for_each {
    depth: Depth = rng.between(room.shallowest, room.deepest)
    thing = match kind {
      :pipe => any_pipe(depth, edit rng)
      :hollow => any_hollow(depth, edit rng)
      :phone => Thing.centered(kind, phone_depth, any_place(edit rng), any_angle(edit rng))
      :cover => Thing.centered(kind, depth, any_place(edit rng), any_angle(edit rng))
    }

    if fits_among(thing, placed) { return thing }
  }

  none
}

// Things keep clear of each other, except that a pipe may cross behind another.
fn fits_among(thing: Thing, placed: [Thing]) -> Bool {
  footprint = thing.footprint()
  placed.all(other => {
    may_cross =
      thing.kind == :pipe and other.kind == :pipe and (thing.depth - other.depth).abs() >= 2
    crowded = footprint.count(spot => other.distance(center_of(spot)) < least_gap)
    crowded <= if may_cross { most_crossing_spots } else { 0 }
  })
}

// A pipe goes down the wall or across it with a step on the way, or else turns one corner.
fn any_pipe(depth: Depth, edit rng: Rng) -> Thing {
  (bend, aim) = (any_place(edit rng), any_place(edit rng))
  (near, far) = (vec2(-overrun, -overrun), wall_size + overrun)
  exit = if rng.chance(0.5) { near } else { far }
  stepped = bend + (aim - bend).map(pipe_step)
  (start, second_bend, end) = match rng.below(3) {
    0 => (vec2(bend.x, near.y), vec2(stepped.x, bend.y), vec2(stepped.x, far.y))
    1 => (vec2(near.x, bend.y), vec2(bend.x, stepped.y), vec2(far.x, stepped.y))
    else => (vec2(exit.x, bend.y), bend, vec2(bend.x, if aim.y < bend.y { near.y } else { far.y }))
  }

  Thing { kind: :pipe, depth, start, first_bend: bend, second_bend, end }
}

// A step that's too short for two elbows is left out.
fn pipe_step(wanted: F32) -> F32 {
  if wanted.abs() < 9 { 0 } else { wanted.clamp(-22, 22) }
}

fn any_hollow(depth: Depth, edit rng: Rng) -> Thing {
  (center, angle) = (any_place(edit rng), any_angle(edit rng))
  (first_bend, second_bend) = (center - direction(angle) * 2, center + direction(angle) * 2)
  start = first_bend - direction(angle + F32(rng.float()) * 3 - 1.5) * 4.2
  end = second_bend + direction(angle + F32(rng.float()) * 3 - 1.5) * 4.2
  Thing { kind: :hollow, depth, start, first_bend, second_bend, end }
}

fn any_place(edit rng: Rng) -> Vec2 {
  vec2(F32(rng.between(10, columns - 10)), F32(rng.between(10, rows - 10)))
}

fn any_angle(edit rng: Rng) -> F32 { F32((rng.float() - 0.5) * pi) }
