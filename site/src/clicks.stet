// How near a press has to be to a mark or a pin, to be on it.
import shading { Vec2 }

// This is in cells.
const click_radius: F32 = 2.5

pub fn is_within_a_click(place: Vec2, at: Vec2) -> Bool { (place - at).length() < click_radius }
