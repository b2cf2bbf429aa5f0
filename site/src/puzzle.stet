// What's hidden in one room's wall. A game can only begin from a Puzzle, and only this module can
// make one.
import random
import ./fairness { is_fair }
import ./layout
import ./rooms { Room }
import ./survey { every_target_shows }
import ./things { Thing }

pub type Puzzle { pub readonly room: Room, pub readonly things: List<Thing> }
  claim is_fair(@things)
  claim @room.is_stocked_with(@things)

// The same room of the same house always hides the same things.
pub fn Puzzle.new(house: Int, room: Room) -> Puzzle {
  claim result.room == room

  var rng = random.stream(house, Int(room))
  loop {
    things = layout.scatter(room, edit rng) else continue
    if every_target_shows(things) { return Puzzle { room, things } }
  }
}
