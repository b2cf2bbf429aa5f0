import ./bench { tick_from_sweep }
import ./grid { cell_at, center_of, spot_count, spot_under }
import ./guesses { Guesses, Mark }
import ./things { Kind, wall_with }
import ./wall { ticks_per_second }

test "a wall has what its room promises, all under plaster, and nothing hides the phone" {
  set_time_limit(120s)
  room = Room.all[each(0..6)]
  house = each(1, 2, 999_999)
  things = Puzzle(house, room).things
  for kind in Kind.all {
    expect things.count(thing => thing.kind == kind) == room.count(kind)
  }

  expect wall_with(things).materials[..spot_count].all(material => material == :plaster)

  phone = things.first_where(thing => thing.kind == :phone) else panic("there's no phone")
  expect (if house == 1 { room.deepest } else { room.shallowest }) <= phone.depth <= room.deepest
  for spot in phone.footprint() {
    expect things.count(thing => thing.distance(center_of(spot)) < 2) == 1
  }
}

test "a house's number decides its walls" {
  expect Puzzle(5, :hallway) == Puzzle(5, :hallway)
  expect Puzzle(5, :hallway) != Puzzle(6, :hallway)
}

// This was written down before phones could lie at other depths.
const first_house: [u8] = embed "golden/house_1.txt"

test "every wall of house 1 is as it was" {
  set_time_limit(120s)
  var written = ""
  for room in Room.all {
    for thing in Puzzle(1, room).things {
      places = [thing.start, thing.first_bend, thing.second_bend, thing.end]
      path = places.map(at => "{at.x},{at.y}").join(" ")
      written.add("{room.name}: {thing.kind.name} {thing.depth} {path} {thing.angle}\n")
    }
  }

  expect first_house.utf8() == written
}

// Puzzle.new is proved to put the phone at this depth, so there's no need to survey 240 walls.
test "over houses 2 to 41, a room's phone lies at each of its depths, and at no other" {
  depths = Room.all.map(room => {
    found = List.filled_by(40, index => phone_depth(index + 2, room))
    [1, 2, 3, 4].filter(depth => found.has(depth))
  })

  expect depths == [[1, 2], [1, 2], [1, 2, 3], [1, 2, 3], [2, 3, 4], [1, 2, 3, 4]]
}

test "even the most crowded room is soon laid out" (seed: u32) {
  var rng = random.new(seed), tries = 1
  while layout.scatter(:attic, 4, edit rng) is none { tries += 1 }
  expect tries < 30
}

// This asks what a player would, and doesn't use the survey's check: does the plaster over a target
// ever differ from a wall with nothing in it, and in the way that its kind should?
test "under the standard sweep, each hollow shows warm, and each pipe and phone shows cool" {
  set_time_limit(120s)
  things = Puzzle(3, each(Room.kitchen, Room.attic)).things
  targets = things.filter(thing => thing.kind.is_target)
  var wall = wall_with(things), bare = wall_with([]), ticks_seen = List.filled(targets.size, 0)
  for tick in 0..15 * ticks_per_second {
    tick_from_sweep(edit wall, tick)
    tick_from_sweep(edit bare, tick)
    (face, bare_face) = (wall.surface(), bare.surface())
    for index, target in targets {
      spot = spot_under(target.middle()) else panic("a target is off the wall")
      lead = face[spot] - bare_face[spot]
      if (if target.kind == :hollow { lead } else { -lead }) >= 500 { ticks_seen[index] += 1 }
    }
  }

  expect ticks_seen.all(ticks => ticks >= ticks_per_second)
}

// Any layout might be proposed, so these two skip the survey, and can try far more of them.
fn any_layout(room: Room, seed: u32) -> List<Thing> {
  var rng = random.new(seed)
  loop {
    if layout.scatter(room, phone_depth(seed, room), edit rng) is some(things) { return things }
  }
}

test "each thing is in the wall's cells just where the drill would find it" (
  room: Room,
  seed: u32,
) {
  things = any_layout(room, seed)
  var expected = copy wall_with([]).materials
  for spot in 0..spot_count {
    for thing in things.filter(thing => thing.distance(center_of(spot)) <= 0) {
      for layer in thing.depth..=thing.depth + 1 {
        // No two things share a cell.
        expect expected[cell_at(spot, layer)] is :plaster | :brick | :mortar
        expected[cell_at(spot, layer)] = thing.kind.material
      }
    }
  }

  materials = wall_with(things).materials
  for cell, material in expected { expect materials[cell] == material }
}

test "a player who knows the wall can mark every target, and drill anywhere on the phone" (
  room: Room,
  seed: u32,
) {
  things = any_layout(room, seed)
  var guesses = Guesses(room), full_marks = 100
  for thing in things.filter(thing => thing.kind != :cover) {
    others = things.filter(other => other != thing)
    places = thing.footprint().map(center_of)
    clear = places.first_where(at => others.all(other => other.distance(at) > 2))
    guesses.toggle_mark(thing.kind, clear else panic("a target is covered from end to end"))
    full_marks += thing.depth * 10
  }

  phone = things.first_where(thing => thing.kind == :phone) else panic("there's no phone")
  for spot in phone.footprint() {
    var drilled = copy guesses
    drilled.drill(center_of(spot))
    expect drilled.score(things) == full_marks
  }
}

test "a mark that's on a thing counts for the one that shows there once the plaster is off" (
  room: Room,
  seed: u32,
) {
  things = any_layout(room, seed)
  for thing in things {
    in_front = things.filter(other => other.depth < thing.depth)
    for at in thing.footprint().map(center_of) {
      if in_front.any(other => other.distance(at) <= 0) { continue }
      expect Mark { kind: thing.kind, at }.points_to(things) == thing
    }
  }
}
