// Distances to simple shapes, which are negative inside them. The rules and the shaders share
// these, so a thing is drawn just where its cells are.
import shading { Vec2, saturate }

pub fn to_segment(at: Vec2, from: Vec2, to: Vec2) -> F32 {
  span = to - from
  along = saturate((at - from).dot(span) / max(span.length_squared(), 0.0001))
  (at - from - span * along).length()
}

// The box is centered on the origin, and `rounding` is the radius of its corners.
pub fn to_box(at: Vec2, half_size: Vec2, rounding: F32) -> F32 {
  beyond = at.abs() - half_size + rounding
  beyond.max(Vec2.zero()).length() + min(max(beyond.x, beyond.y), 0) - rounding
}
