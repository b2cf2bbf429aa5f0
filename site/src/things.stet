// What can be hidden in a wall, and how a wall is built around it.
import shading { Vec2, direction, floor, modulo, vec2 }
import ./grid { Spot, cell_at, cell_count, center_of, spot_count }
import ./heat { Material }
import ./shapes { to_box, to_segment }
import ./wall { Wall }

// A steel cover isn't asked for. It's there to be mistaken for the phone.
pub table Kind | label: Str    | material: Material | is_target: Bool {
  pipe         | "Pipe"        | :copper            | true
  hollow       | "Hollow"      | :air               | true
  phone        | "Phone"       | :battery           | true
  cover        | "Steel cover" | :steel             | false
}

// How many layers of plaster lie over a thing. There's always one, so nothing shows to the eye.
pub type Depth = Int where 1 <= it <= 4

pub const depths: List<Depth> = [1, 2, 3, 4]
pub const layer_millimeters = 10
pub const plaster_layers = 5
const thing_layers = 2

pub const pipe_radius: F32 = 1.7
pub const cover_radius: F32 = 4.6
pub const phone_half_size = vec2(3.3, 6.6)
pub const brick_size = vec2(18, 6)

pub fn millimeters(depth: Depth) -> Text { "{depth * layer_millimeters} mm" }

// A pipe runs from `start` to `end` by way of two bends. A hollow is the union of round pockets at
// all four. A phone or a cover is centered on `start`, and turned by `angle`.
pub data Thing {
  kind: Kind,
  depth: Depth,
  start: Vec2,
  first_bend: Vec2,
  second_bend: Vec2,
  end: Vec2,
  angle: F32 = 0,
}

pub fn Thing.centered(kind: Kind, depth: Depth, at: Vec2, angle: F32 = 0) -> Thing {
  Thing { kind, depth, start: at, first_bend: at, second_bend: at, end: at, angle }
}

// A place that's well inside the thing.
pub fn Thing.middle(self) -> Vec2 { @first_bend.mix(@second_bend, 0.5) }

// A place as a phone or a cover sees it: from its own center, and turned with it.
pub fn Thing.local(self, at: Vec2) -> Vec2 { (at - @start).rotate(direction(-@angle)) }

// How far a place is outside the thing's outline. It's negative inside.
pub fn Thing.distance(self, at: Vec2) -> F32 {
  match @kind {
    :pipe => @to_path(at) - pipe_radius
    :hollow => @to_pockets(at)
    :phone => to_box(@local(at), phone_half_size, 1)
    :cover => (at - @start).length() - cover_radius
  }
}

fn Thing.to_path(self, at: Vec2) -> F32 {
  ends = min(to_segment(at, @start, @first_bend), to_segment(at, @second_bend, @end))
  min(ends, to_segment(at, @first_bend, @second_bend))
}

fn Thing.to_pockets(self, at: Vec2) -> F32 {
  large = merge((at - @first_bend).length() - 4.6, (at - @second_bend).length() - 3.8)
  small = merge((at - @start).length() - 3, (at - @end).length() - 2.4)
  merge(large, small)
}

// The nearer of two outlines, with the crease between them rounded off.
fn merge(a: F32, b: F32) -> F32 { min(a, b) - max(2.5 - (a - b).abs(), 0).powi(2) / 10 }

// The spots that the thing lies behind.
pub fn Thing.footprint(self) -> List<Spot> {
  var spots = List<Spot>()
  for spot in 0..spot_count {
    if @distance(center_of(spot)) <= 0 { spots.push(spot) }
  }

  spots
}

// Which brick a place is on, as its column and its course, and the place from that brick's center.
pub fn brick_at(at: Vec2) -> (Vec2, Vec2) {
  course = floor((at.y - 0.5) / brick_size.y)
  shifted = at - 0.5 + vec2(modulo(course, 2) * brick_size.x / 2, 0)
  brick = vec2(floor(shifted.x / brick_size.x), course)
  (brick, shifted - (brick + 0.5) * brick_size)
}

fn masonry_at(spot: Spot) -> Material {
  (_, offset) = brick_at(center_of(spot))
  if to_box(offset, brick_size / 2 - 0.5, 0) < 0 { :brick } else { :mortar }
}

// A cold wall of plaster over brick, with these things set into it.
pub fn wall_with(things: [Thing]) -> Wall {
  claim result.supplied == 0

  // The face is all plaster, so a thing can only show by how it moves heat.
  claim every spot in 0..spot_count { result.materials[spot] == :plaster }

  var materials = List.filled(cell_count, Material.plaster)
  for cell in plaster_layers * spot_count..cell_count {
    materials[cell] = masonry_at(cell % spot_count)
  }

  for thing in things {
    for spot in thing.footprint() {
      for layer in thing.depth..thing.depth + thing_layers {
        materials[cell_at(spot, layer)] = thing.kind.material
      }
    }
  }

  Wall(materials)
}
