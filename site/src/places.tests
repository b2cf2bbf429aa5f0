// The places in house 1 that the tests aim at, in cells from the wall's top left corner. Those on
// the wall are the middles of cells, so that a click which is a pixel out still pins the same one.
import shading { Vec2, vec2 }

// `plaster` is for the plaster pin. The low and the left plaster are just as sound.
pub data Hallway {
  pipe: Vec2 = vec2(50.5, 10.5),
  hollow: Vec2 = vec2(76.5, 31.5),
  phone: Vec2 = vec2(56.5, 46.5),
  plaster: Vec2 = vec2(20.5, 30.5),
  low_plaster: Vec2 = vec2(20.5, 50.5),
  left_plaster: Vec2 = vec2(10.5, 50.5),
}

// All three of these places on a pipe are on the same one.
pub data Kitchen {
  pipe: Vec2 = vec2(72.5, 40.5),
  high_on_pipe: Vec2 = vec2(72.5, 20.5),
  low_on_pipe: Vec2 = vec2(61.5, 46.5),
  phone: Vec2 = vec2(62.5, 14.5),
  cover: Vec2 = vec2(10.5, 45.5),
  plaster: Vec2 = vec2(88.5, 30.5),
}

pub data Attic {
  deep_hollow: Vec2 = vec2(18.5, 26.5),
  phone: Vec2 = vec2(65.5, 47.5),
  deep_cover: Vec2 = vec2(11.5, 11.5),
  plaster: Vec2 = vec2(91.5, 45.5),
}

pub const hallway = Hallway {}
pub const kitchen = Kitchen {}
pub const attic = Attic {}

// A lamp here warms the wall, but far from all of those places.
pub const far_corner = vec2(92.5, 4.5)

// A lamp here is out of the wall's reach.
pub const floorboards = vec2(20, 77.5)
