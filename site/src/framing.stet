// Which part of the room the picture shows. Its units are the wall's cells.
import shading { Camera2d, Vec2, vec2 }

// This much is always in view, in the middle of the picture.
pub const always_seen = Camera2d { top_left: vec2(-6, -6), size: vec2(108, 84) }

pub fn fit(picture_size: Vec2) -> Camera2d {
  pixels = picture_size.max(vec2(1, 1))
  size = pixels * (always_seen.size / pixels).max_abs_component()
  Camera2d { top_left: always_seen.top_left - (size - always_seen.size) / 2, size }
}

// The place that a pixel shows.
pub fn place_of(pixel: Vec2, picture_size: Vec2) -> Vec2 {
  camera = fit(picture_size)
  camera.top_left + pixel / picture_size.max(vec2(1, 1)) * camera.size
}

expect place_of(vec2(0, 0), vec2(216, 168)) == vec2(-6, -6)
expect place_of(vec2(0, 84), vec2(416, 168)) == vec2(-56, 36)
expect place_of(vec2(108, 0), vec2(216, 368)) == vec2(48, -56)
