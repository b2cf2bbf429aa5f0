// How the wall is divided into cells. Layer 0 faces the room, and the last layer is the back.
import shading { Vec2, vec2 }

pub const columns = 96
pub const rows = 60
pub const layers = 7
pub const spot_count = columns * rows
pub const cell_count = spot_count * layers

// A spot is a place on the wall's face, counted along each row from the top left.
pub type Spot = Int where 0 <= it < spot_count

// Cells are counted a layer at a time, so a spot's number is also that of its surface cell.
pub type Cell = Int where 0 <= it < cell_count
pub type Layer = Int where 0 <= it < layers

pub fn spot_at(column: Int, row: Int) -> Spot {
  require 0 <= column < columns, 0 <= row < rows

  row * columns + column
}

pub fn cell_at(spot: Spot, layer: Layer) -> Cell { layer * spot_count + spot }

// Places on the face are measured in cells from its top left corner.
pub const wall_size = vec2(F32(columns), F32(rows))

pub fn center_of(spot: Spot) -> Vec2 { vec2(F32(spot % columns) + 0.5, F32(spot / columns) + 0.5) }

// This is none for a place that's off the wall.
pub fn spot_under(at: Vec2) -> Spot? {
  if not (0 <= at.x < wall_size.x and 0 <= at.y < wall_size.y) { return none }
  spot_at(at.x.to_int_clamped(0, columns - 1), at.y.to_int_clamped(0, rows - 1))
}

// The spots whose centers are within `reach` of a place, which may itself be off the wall.
pub fn spots_near(at: Vec2, reach: F32) -> List<Spot> {
  var spots = List<Spot>()
  (low, high) = (at - reach, at + reach + 1)
  for row in low.y.to_int_clamped(0, rows)..high.y.to_int_clamped(0, rows) {
    for column in low.x.to_int_clamped(0, columns)..high.x.to_int_clamped(0, columns) {
      spot = spot_at(column, row)
      if (center_of(spot) - at).length() <= reach { spots.push(spot) }
    }
  }

  spots
}

expect spot_under(vec2(2.9, 1.1)) == 98
expect spot_under(vec2(-0.1, 5)) is none and spot_under(vec2(5, 60)) is none
expect spots_near(vec2(0, 0), 2) == [0, 1, 96]
