// The heat in a wall. Other modules can only change a Wall through these methods, so its rules hold
// whatever they do.
import ./grid { Cell, Spot, cell_count, columns, layers, rows, spot_count }
import ./heat { Heat, Material, Share, Warmth, degree, flow, lamp_warmth, whole }
import ./laws {
  are_touching, conducts_and_loses, gives, is_one_trade, no_trades, only_conducts, only_faces_lose,
}

pub const ticks_per_second = 30

// In each tick, a cell on either face gives the air one part in this many of its heat. It gives
// more during Cool the wall, which is what "cooling" means in every name here.
const loss_divisor = 220
const cooling_loss_divisor = 2

// The most warmth that counts as cold.
const cold_warmth = degree / 4 - 1
const first_back_cell = cell_count - spot_count

pub type Materials = List<Material> where it.size == cell_count

// The warmth of each spot on the wall's face.
pub type Surface = List<Warmth> where it.size == spot_count

pub type Wall {
  pub readonly materials: Materials,
  pub readonly heat: List<Heat>,
  pub readonly supplied: Int = 0,
  pub readonly lost: Int = 0,
} where heat.size == cell_count
  // Every unit that the lamp supplied is in the wall, or has been lost through a face.
  claim @heat.sum() + @lost == @supplied
  // Nothing ever gets hotter than the lamp.
  claim every cell in 0..cell_count { @heat[cell] <= @materials[cell].capacity * lamp_warmth }
  claim every method { @materials == old @materials }
  // Apart from the lamp, nothing happens to a wall but conduction and losses from its faces.
  claim every pub method except [warm] {
    @supplied == old @supplied and conducts_and_loses(@materials, old @heat, @heat)
  }
  // A cold wall stays cold until it's warmed.
  claim every pub method except [warm] {
    if (old self).is_cold_throughout() { @is_cold_throughout() }
  }

pub fn Wall.new(take materials: Materials) -> Wall {
  claim result.materials == materials and result.supplied == 0 and result.lost == 0

  Wall { materials, heat: List.filled(cell_count, 0) }
}

// This is all that the thermal camera is given.
pub fn Wall.surface(self) -> Surface {
  claim every spot in 0..spot_count { result[spot] == @heat[spot] / @materials[spot].capacity }

  List.filled_by(spot_count, spot => @heat[spot] / @materials[spot].capacity)
}

// Takes one spot a share of the way to the lamp's own warmth.
pub fn Wall.warm(edit self, spot: Spot, share: Share) {
  claim @heat[spot] >= old @heat[spot] and @lost == old @lost
  claim every cell in 0..cell_count { cell == spot or @heat[cell] == (old @heat)[cell] }

  gain = (@materials[spot].capacity * lamp_warmth - @heat[spot]) * share / whole
  @heat[spot] += gain
  @supplied += gain
}

pub fn Wall.tick(edit self) {
  // Without the lamp, a wall never gains heat.
  claim @supplied == old @supplied and @heat.sum() <= (old @heat).sum()

  // Nor does it grow a hot spot: no cell ends up warmer than the warmest one was.
  claim grows_no_hot_spot(old self, self)

  @conduct(is_cooling: false)
  @lose_at_faces(is_cooling: false)
}

// A tick during Cool the wall. A hot wall would take four minutes of plain ticks, and
// hurrying through those would make the page stutter. This keeps the same laws for the same work,
// but each trade goes all the way to level, and the faces lose far more.
pub fn Wall.tick_cooling(edit self) {
  claim @supplied == old @supplied and @heat.sum() <= (old @heat).sum()
  claim grows_no_hot_spot(old self, self)

  @conduct(is_cooling: true)
  @lose_at_faces(is_cooling: true)
}

pub fn Wall.is_cold_on_its_face(self) -> Bool { @surface().all(warmth => warmth <= cold_warmth) }

// A cold face needn't stay so, since heat that's left inside would come back to it.
pub fn Wall.is_cold_throughout(self) -> Bool {
  claim result == @is_no_warmer_than(249)

  for cell in 0..cell_count {
    if @heat[cell] > @materials[cell].capacity * cold_warmth { return false }
  }

  true
}

spec fn Wall.is_no_warmer_than(self, limit: Int) -> Bool {
  every cell in 0..cell_count { @heat[cell] <= @materials[cell].capacity * limit }
}

spec fn grows_no_hot_spot(before: Wall, after: Wall) -> Bool {
  every limit: Warmth {
    if before.is_no_warmer_than(limit) { after.is_no_warmer_than(limit) }
  }
}

// Every cell trades with each of its neighbors once. In a layer, the pairs that begin at an even
// column or row go before the odd ones, so that heat doesn't drift the way that the loops run.
fn Wall.conduct(edit self, is_cooling: Bool) {
  claim @supplied == old @supplied and @lost == old @lost
  claim only_conducts(@materials, old @heat, @heat) and grows_no_hot_spot(old self, self)

  proof no_trades(@materials, @heat)
  for parity in 0..2 {
    for cell in parity..cell_count - 1 by 2 {
      if cell % columns < columns - 1 { @trade(cell, cell + 1, is_cooling) }
    }
  }

  for parity in 0..2 {
    for line in parity..layers * rows by 2 {
      if line % rows == rows - 1 { continue }
      for cell in line * columns..(line + 1) * columns { @trade(cell, cell + columns, is_cooling) }
    }
  }

  for cell in 0..first_back_cell { @trade(cell, cell + spot_count, is_cooling) }
}

fn Wall.trade(edit self, a: Cell, b: Cell, is_cooling: Bool) {
  require a != b
  proved require are_touching(a, b)
  claim @supplied == old @supplied and @lost == old @lost
  claim is_one_trade(@materials, old @heat, @heat) and grows_no_hot_spot(old self, self)

  moved = flow(@heat[a], @materials[a], @heat[b], @materials[b], is_cooling: is_cooling)
  @heat[a] -= moved
  @heat[b] += moved
  prove gives(@materials, old @heat, @heat, a, b) or gives(@materials, old @heat, @heat, b, a)
}

fn Wall.lose_at_faces(edit self, is_cooling: Bool) {
  claim @supplied == old @supplied and @lost >= old @lost
  claim every cell in spot_count..first_back_cell { @heat[cell] == (old @heat)[cell] }
  claim only_faces_lose(old @heat, @heat)

  for spot in 0..spot_count {
    @lose_to_air(spot, is_cooling)
    @lose_to_air(first_back_cell + spot, is_cooling)
  }
}

// The loss is rounded up, so that a face goes on losing heat until it has nothing left.
fn Wall.lose_to_air(edit self, cell: Cell, is_cooling: Bool) {
  // Only a cell on a face may lose heat.
  proved require cell < spot_count or cell >= first_back_cell

  heat = @heat[cell]
  loss = if is_cooling { heat.ceil_div(cooling_loss_divisor) } else { heat.ceil_div(loss_divisor) }
  @heat[cell] -= loss
  @lost += loss
}
