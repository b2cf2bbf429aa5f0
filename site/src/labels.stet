// Where each thing's depth is written, once the plaster is off. Places and sizes are in cells.
import shading { Vec2, vec2 }
import ./grid { center_of, wall_size }
import ./guesses { Guesses }
import ./overlay_sizes { Area, call_area, label_half_size, mark_area, pin_area }
import ./pins { Pins }
import ./things { Thing }

// A pipe's elbows and a hollow's ragged edge are drawn a little beyond their outlines.
const clearance: F32 = 0.6

// A label may hang this far over the wall's edge, and be this far across or down from its thing.
const overhang: F32 = 3.5
const search_reach = 30

// `tip` is the end of a line that leads from the label to its thing.
pub data Label { center: Vec2, tip: Vec2 }

// There's one for each thing, in the clear place that's nearest to its middle. It only goes on the
// thing if there's none.
pub fn labels_for(things: [Thing], guesses: Guesses, pins: Pins) -> List<Label> {
  claim result.size == things.size

  offsets = nearest_first()
  var taken = areas_used_by(guesses, pins), labels = List<Label>()
  for thing in things {
    middle = thing.middle()
    offset = offsets.first_where(offset => is_clear(middle + offset, things, taken)) else vec2(0, 0)
    center = middle + offset
    taken.push(Area { center, half_size: label_half_size })
    labels.push(Label { center, tip: edge_toward(thing, center) })
  }

  labels
}

fn nearest_first() -> List<Vec2> {
  var offsets = List<Vec2>()
  for down in reverse -search_reach..=search_reach {
    for across in -search_reach..=search_reach { offsets.push(vec2(F32(across), F32(down))) }
  }

  offsets.sorted_by(offset => offset.length_squared().to_int_clamped())
}

fn areas_used_by(guesses: Guesses, pins: Pins) -> List<Area> {
  var areas = List<Area>()
  if guesses.hole is some(hole) { areas.push(Area { center: hole, half_size: vec2(1, 1) }) }
  for mark in guesses.marks {
    areas.push(mark_area(mark))
    if mark.call is not none { areas.push(call_area(mark)) }
  }

  var spots = pins.lettered.map(pin => pin.spot)
  if pins.plaster is some(spot) { spots.push(spot) }
  areas + spots.map(spot => pin_area(center_of(spot)))
}

fn is_clear(center: Vec2, things: [Thing], taken: [Area]) -> Bool {
  beyond = (center - wall_size / 2).abs() + label_half_size - wall_size / 2
  label = Area { center, half_size: label_half_size }
  if max(beyond.x, beyond.y) > overhang or taken.any(area => area.overlaps(label)) { return false }

  // Nothing is thin enough to pass between these places along a label's top, middle and bottom.
  for across in -4..=4 {
    for down in -1..=1 {
      at = center + label_half_size * vec2(F32(across) / 4, F32(down))
      if things.any(thing => thing.distance(at) < clearance) { return false }
    }
  }

  true
}

// Where a line from a place to the thing's middle first meets the thing.
fn edge_toward(thing: Thing, from: Vec2) -> Vec2 {
  path = List.filled_by(100, step => from.mix(thing.middle(), F32(step) / 100))
  path.first_where(at => thing.distance(at) <= 0) else thing.middle()
}
