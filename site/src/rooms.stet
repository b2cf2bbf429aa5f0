// The rooms of a house, in the order that they're surveyed. Each has one wall, and one phone in it.
import ./things { Depth, Kind, Thing }

pub table Room | pipes: Int | hollows: Int | covers: Int | shallowest: Depth | deepest: Depth {
  hallway      | 1          | 1            | 0           | 1                 | 2
  kitchen      | 2          | 1            | 1           | 1                 | 2
  nursery      | 1          | 3            | 1           | 1                 | 3
  bathroom     | 3          | 1            | 2           | 1                 | 3
  study        | 2          | 2            | 2           | 2                 | 4
  attic        | 3          | 2            | 3           | 1                 | 4
}

pub fn Room.count(self, kind: Kind) -> Int {
  match kind {
    :pipe => @pipes
    :hollow => @hollows
    :phone => 1
    :cover => @covers
  }
}

// There are just as many of each kind as the notebook says.
pub spec fn Room.is_stocked_with(self, things: [Thing]) -> Bool {
  every kind: Kind { things.count(thing => thing.kind == kind) == @count(kind) }
}

pub fn Room.is_last(self) -> Bool { Int(self) == Room.all.size - 1 }

// A story is told in every house, so it mustn't say how deep the phone is.
pub table story(room: Room) -> Str {
  :hallway  => "The plasterer has gone home without his phone, and the wall has started ringing."
  :kitchen  => "He borrowed another, and lost that too. Beware: a round steel cover looks much the same."
  :nursery  => "Something buzzes behind the cot at three in the morning. Things can lie deeper here, so give them time."
  :bathroom => "The plumber remembers putting her phone down, but not where she ran the pipes."
  :study    => "The plaster is thick here. Everything comes late and soft, so look closely."
  :attic    => "A century of repairs, one over another. Loud things can hide faint ones, and the phone may be either."
}
