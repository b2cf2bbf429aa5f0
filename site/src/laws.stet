// The laws that a wall's heat has to keep, as words for claims. None of this runs, and it shares
// nothing with the code that moves heat but the wall's size and each material's capacity.
import ./grid { cell_count, columns, layers, rows }
import ./heat { Heat, Material }

// A cell's column, row and layer.
spec fn place_of(cell: Int) -> (Int, Int, Int) {
  (cell % columns, cell / columns % rows, cell / (columns * rows))
}

pub spec fn is_on_a_face(cell: Int) -> Bool {
  place_of(cell).2 == 0 or place_of(cell).2 == layers - 1
}

// Two cells touch if they share a side. Nothing wraps around an edge.
pub spec fn are_touching(a: Int, b: Int) -> Bool {
  (here, there) = (place_of(a), place_of(b))
  0 <= a < cell_count
    and 0 <= b < cell_count
    and (here.0 - there.0).abs() + (here.1 - there.1).abs() + (here.2 - there.2).abs() == 1
}

// One cell has given heat to one that it touches, and is still at least as warm. Nothing else has
// changed.
pub spec fn gives(materials: [Material], before: [Int], after: [Int], from: Int, to: Int) -> Bool {
  materials.size == cell_count
    and before.size == cell_count
    and after.size == cell_count
    and are_touching(from, to)
    and before[from] - after[from] == after[to] - before[to] >= 0
    and after[from] * materials[to].capacity >= after[to] * materials[from].capacity
    and every cell in 0..cell_count { cell == from or cell == to or after[cell] == before[cell] }
}

pub spec fn is_one_trade(materials: [Material], before: [Int], after: [Int]) -> Bool {
  opaque
  any from: Int {
    any to: Int { gives(materials, before, after, from, to) }
  }
}

// The heat in each cell, at the start and then after each trade.
spec data History { states: List<List<Int>> }

spec fn History.leads(self, materials: [Material], from: [Int], to: [Int]) -> Bool {
  @states.size > 0
    and @states[0] == from
    and @states[@states.size - 1] == to
    and every step in 1..@states.size { is_one_trade(materials, @states[step - 1], @states[step]) }
}

// Trades between cells that touch, one after another, account for all that has changed.
pub spec fn only_conducts(materials: [Material], before: [Int], after: [Int]) -> Bool {
  opaque
  any history: History { history.leads(materials, before, after) }
}

// A cell on a face may have given heat to the air. Every other cell has just what it had.
pub spec fn only_faces_lose(before: [Int], after: [Int]) -> Bool {
  before.size == cell_count and after.size == cell_count and every cell in 0..cell_count {
    if is_on_a_face(cell) { after[cell] <= before[cell] } else { after[cell] == before[cell] }
  }
}

// All that a lamp may do.
pub spec fn only_front_gains(before: [Int], after: [Int]) -> Bool {
  before.size == cell_count and after.size == cell_count and every cell in 0..cell_count {
    if place_of(cell).2 == 0 { after[cell] >= before[cell] } else { after[cell] == before[cell] }
  }
}

// All that may happen to a wall in a tick without the lamp.
pub spec fn conducts_and_loses(materials: [Material], before: [Int], after: [Int]) -> Bool {
  any conducted: List<Heat> {
    only_conducts(materials, before, conducted) and only_faces_lose(conducted, after)
  }
}

pub proof fn no_trades(materials: [Material], heat: [Int]) {
  claim only_conducts(materials, heat, heat)

  prove History { states: [heat] }.leads(materials, heat, heat)
}

pub proof fn one_more_trade(materials: [Material], start: [Int], before: [Int], after: [Int]) {
  about only_conducts(materials, start, before), is_one_trade(materials, before, after)

  require only_conducts(materials, start, before), is_one_trade(materials, before, after)

  claim only_conducts(materials, start, after)

  prove every history: History {
    if history.leads(materials, start, before) {
      History { states: history.states + [after] }.leads(materials, start, after)
    }
  }
}
