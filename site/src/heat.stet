// What the wall is made of, and how heat passes between two cells that touch.

// Warmth is a temperature, in thousandths of a degree above the room's.
pub const degree = 1000
pub const lamp_warmth = 60 * degree
pub type Warmth = Int where 0 <= it <= lamp_warmth

const most_capacity = 64
pub type Capacity = Int where 1 <= it <= most_capacity

// A cell that's as cool as the room holds no units of heat.
pub type Heat = Int where 0 <= it <= most_capacity * lamp_warmth

// A fraction, counted in 256ths.
pub const whole = 256
pub type Share = Int where 0 <= it <= whole

// `capacity` is the heat that raises a cell's warmth by one. `pace` is how far a cell goes, in one
// tick, toward the same warmth as its neighbor.
pub table Material | capacity: Capacity | pace: Share {
  plaster          | 8                  | 17
  brick            | 10                 | 20
  mortar           | 6                  | 10
  air              | 1                  | 3
  copper           | 64                 | 200
  steel            | 56                 | 90
  battery          | 44                 | 60
}

// The heat that passes in one tick from a cell of material `a` to its neighbor of material `b`.
// It's negative if it goes the other way. The slower material sets the pace, except during
// Cool the wall, when the two go all the way to level.
pub fn flow(heat_a: Heat, a: Material, heat_b: Heat, b: Material, is_cooling: Bool = false) -> Int {
  // Heat only goes from the warmer cell to the cooler, and never so much that they change places.
  spec lead_before = heat_a * b.capacity - heat_b * a.capacity
  spec lead_after = (heat_a - result) * b.capacity - (heat_b + result) * a.capacity
  claim if lead_before >= 0 { result >= 0 and lead_after >= 0 }
  claim if lead_before <= 0 { result <= 0 and lead_after <= 0 }

  // Some always goes, if one is warmer by a fifth of a degree.
  claim if lead_before.abs() >= degree / 5 * a.capacity * b.capacity { result != 0 }

  to_level = (heat_a * b.capacity - heat_b * a.capacity) / (a.capacity + b.capacity)
  if is_cooling { to_level } else { to_level * min(a.pace, b.pace) / whole }
}

test flow {
  8000, :plaster, 0, :plaster     => 265
  0, :plaster, 8000, :plaster     => -265
  8000, :plaster, 0, :copper      => 472
  8000, :plaster, 0, :air         => 10
  8000, :plaster, 64_000, :copper => 0
}

expect flow(8000, :plaster, 0, :plaster, is_cooling: true) == 4000
