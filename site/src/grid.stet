// How the wall is divided into cells. Layer 0 faces the room, and the last layer is the back.

pub const columns = 96
pub const rows = 60
pub const layers = 6
pub const spot_count = columns * rows
pub const cell_count = spot_count * layers

// A spot is a place on the wall's face, counted along each row from the top left.
pub type Spot = Int where 0 <= it < spot_count

// Cells are counted a layer at a time, so a spot's number is also that of its surface cell.
pub type Cell = Int where 0 <= it < cell_count
pub type Layer = Int where 0 <= it < layers

pub fn spot_at(column: Int, row: Int) -> Spot {
  require 0 <= column < columns, 0 <= row < rows

  row * columns + column
}

pub fn cell_at(spot: Spot, layer: Layer) -> Cell { layer * spot_count + spot }
