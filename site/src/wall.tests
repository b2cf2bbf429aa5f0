import random
import ./grid { cell_at, spot_at }
import ./layout
import ./rooms { Room }
import ./things { wall_with }

fn plain_wall() -> Wall { Wall(List.filled(cell_count, Material.plaster)) }

fn after_a_touch(spot: Spot, ticks: Int) -> Wall {
  var wall = plain_wall()
  wall.warm(spot, whole)
  for _ in 0..ticks { wall.tick() }
  wall
}

test "the lamp takes a spot part of the way to its own warmth" {
  var wall = plain_wall()
  wall.warm(7, 128)
  expect wall.surface()[6..9] == [0, 30_000, 0]
  wall.warm(7, 128)
  expect wall.surface()[7] == 45_000
  expect wall.supplied == 360_000
}

// Cells trade in pairs, so it takes a patch of two by two for the spread to be an exact mirror
// image.
test "heat spreads alike in all four directions, and inward" {
  var wall = plain_wall()
  for (x, y) in [(40, 30), (41, 30), (40, 31), (41, 31)] { wall.warm(spot_at(x, y), whole) }
  for _ in 0..30 { wall.tick() }
  (left, right) = (wall.heat[spot_at(38, 30)], wall.heat[spot_at(43, 30)])
  (above, below) = (wall.heat[spot_at(40, 28)], wall.heat[spot_at(40, 33)])
  expect left > 5000 and left == right and above == below
  expect (left - above).abs() * 100 < left
  expect wall.heat[cell_at(spot_at(40, 30), 2)] > 5000
}

test "heat doesn't wrap around the wall's edges" {
  wall = after_a_touch(spot_at(columns - 1, each(30, rows - 1)), 10)
  for layer in 0..layers {
    for row in 0..rows { expect wall.heat[cell_at(spot_at(0, row), layer)] == 0 }
    for column in 0..columns { expect wall.heat[cell_at(spot_at(column, 0), layer)] == 0 }
  }
}

test "an evenly warmed wall cools evenly, since its edges lose nothing" {
  var wall = plain_wall()
  for spot in 0..spot_count { wall.warm(spot, whole) }
  for _ in 0..30 { wall.tick() }
  surface = wall.surface()
  expect 0 < surface[0] < lamp_warmth
  expect surface.all(warmth => warmth == surface[0])
}

test "both faces lose heat" {
  before = after_a_touch(0, 90)
  var wall = copy before
  wall.lose_at_faces(is_cooling: false)
  expect wall.heat[0] < before.heat[0]
  expect wall.heat[first_back_cell] < before.heat[first_back_cell]
}

// The pairs of cells that touch in one direction, whose first is at a place that's wanted.
fn pairs(across: Int, down: Int, inward: Int, is_wanted: fn(Int, Int) -> Bool) -> List<(Int, Int)> {
  var found = List<(Int, Int)>()
  for z in 0..7 - inward {
    for y in 0..60 - down {
      for x in 0..96 - across {
        first = (z * 60 + y) * 96 + x
        second = ((z + inward) * 60 + y + down) * 96 + x + across
        if is_wanted(x, y) { found.push((first, second)) }
      }
    }
  }

  found
}

fn plainly_ticked(wall: Wall) -> List<Int> {
  sideways = pairs(1, 0, 0, (x, _) => x % 2 == 0) + pairs(1, 0, 0, (x, _) => x % 2 == 1)
  upright = pairs(0, 1, 0, (_, y) => y % 2 == 0) + pairs(0, 1, 0, (_, y) => y % 2 == 1)
  var heat = wall.heat.map(units => Int(units))
  for (a, b) in sideways + upright + pairs(0, 0, 1, (_, _) => true) {
    moved = flow(heat[a], wall.materials[a], heat[b], wall.materials[b])
    (heat[a], heat[b]) = (heat[a] - moved, heat[b] + moved)
  }

  for cell, edit units in heat {
    if cell / (96 * 60) is 0 | 6 { units = units * 219 / 220 }
  }

  heat
}

// The claims would allow two cells that never trade, or a part of a face that never cools.
test "every two cells that touch trade once in a tick, and all of both faces cools" (seed: u32) {
  var rng = random.new(seed)
  var wall = Wall(List.filled_by(cell_count, _ => Material.all[rng.below(Material.all.size)]))
  for _ in 0..20 {
    for spot in 0..spot_count { wall.warm(spot, rng.below(whole + 1)) }
    wall.tick()
  }

  expected = plainly_ticked(wall)
  wall.tick()
  for cell, units in expected { expect wall.heat[cell] == units }
}

test "a wall isn't cold while any cell is a quarter of a degree above the room" {
  cell = each(0, cell_at(spot_at(40, 30), 3), cell_count - 1)
  for (warmth, is_cold) in [(249, true), (250, false)] {
    var heat: List<Heat> = List.filled(cell_count, 0)
    heat[cell] = warmth * 8
    expect Wall { ..plain_wall(), heat, supplied: warmth * 8 }.is_cold_throughout() == is_cold
  }
}

// Every cell begins as hot as the lamp, which is more than any player could manage. The walls are
// scattered as a puzzle's are, but skip its slow survey.
test "any room's wall is cooled within five seconds, however hot it is" (room: Room, seed: u32) {
  set_time_limit(120s)
  var rng = random.new(seed)
  things = layout.scatter(room, rng.between(room.shallowest, room.deepest), edit rng) else return
  materials = wall_with(things).materials
  heat: List<Heat> = materials.map(material => material.capacity * lamp_warmth)
  var wall = Wall { materials, supplied: heat.sum(), heat }
  for _ in 0..5 * ticks_per_second { wall.tick_cooling() }
  expect wall.is_cold_throughout()
}
