import random
import ./grid { spots_near }
import ./layout
import ./puzzle { Puzzle }
import ./rooms { Room }

// This goes by the cells that each label touches, and not by the search's own samples.
fn expect_clear(things: [Thing], labels: [Label]) {
  places = labels.map(label => label.center)
  for index, at in places {
    under = spots_near(at, 7)
      .map(center_of)
      .filter(cell => { (cell.x - at.x).abs() <= 6 and (cell.y - at.y).abs() <= 1.6 })

    expect under.all(cell => things.all(thing => thing.distance(cell) > 0.3))
    expect -0.5 < things[index].distance(labels[index].tip) <= 0
    expect 0 <= at.x <= 96 and -4 <= at.y <= 62
    expect places[..index].all(
      other => (other.x - at.x).abs() >= 12 or (other.y - at.y).abs() >= 3.2
    )
  }
}

// Each target is marked and called in its middle, where a label would like to be.
fn called(room: Room, things: [Thing]) -> Guesses {
  var guesses = Guesses(room)
  for thing in things.filter(thing => thing.kind.is_target) {
    guesses.toggle_mark(thing.kind, thing.middle())
  }

  for index in 0..guesses.marks.size { guesses.call(index, 2) }
  guesses
}

test "no label in house 1 covers a thing, a mark or another label" {
  set_time_limit(120s)
  room = Room.all[each(0..6)]
  things = Puzzle(1, room).things
  expect_clear(things, labels_for(things, Guesses(room), Pins()))

  guesses = called(room, things)
  labels = labels_for(things, guesses, Pins())
  expect_clear(things, labels)
  for label in labels {
    apart = guesses.marks.map(mark => (mark.at - label.center).abs())
    expect apart.all(by => by.x >= 7.9 or by.y >= 3.5)
  }
}

test "in any layout, each label is clear of every thing and leads to its own" (
  room: Room,
  seed: u32,
) {
  var rng = random.new(seed)
  things = layout.scatter(room, room.deepest, edit rng) else return
  expect_clear(things, labels_for(things, called(room, things), Pins()))
}
