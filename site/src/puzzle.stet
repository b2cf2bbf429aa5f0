// What's hidden in one room's wall. A game can only begin from a Puzzle, and only this module can
// make one.
import random
import ./fairness { is_fair }
import ./layout
import ./rooms { Room }
import ./survey { every_target_shows }
import ./things { Depth, Thing }

pub type Puzzle { pub readonly room: Room, pub readonly things: List<Thing> }
  claim is_fair(@things)
  claim @room.is_stocked_with(@things)

// The same room of the same house always hides the same things.
pub fn Puzzle.new(house: Int, room: Room) -> Puzzle {
  claim result.room == room
  claim every thing in result.things {
    thing.kind != :phone or thing.depth == phone_depth(house, room)
  }

  var rng = random.stream(house, Int(room))
  loop {
    things = layout.scatter(room, phone_depth(house, room), edit rng) else continue
    if every_target_shows(things) { return Puzzle { room, things } }
  }
}

// It has a stream of its own, so that drawing it doesn't move anything else in the wall.
fn phone_depth(house: Int, room: Room) -> Depth {
  claim room.shallowest <= result <= room.deepest
  claim if house == 1 { result == room.deepest }

  if house == 1 { return room.deepest }
  var rng = random.stream(house, Room.all.size + Int(room))
  rng.between(room.shallowest, room.deepest)
}
