// Small helpers that the shaders share.
import shading { Rgb, Rgba, Vec2, noise, rgba, smoothstep, vec2 }

// How much of a pixel a shape covers, given the distance to its outline.
pub fn inside(distance: F32) -> F32 { smoothstep(0.07, -0.07, distance) }

// Paints a shape over a premultiplied color.
pub fn over(below: Rgba, color: Rgb, distance: F32) -> Rgba {
  below.mix(color.opaque(), inside(distance))
}

// A soft, premultiplied shadow of a shape.
pub fn shadow(distance: F32, softness: F32) -> Rgba {
  rgba(0, 0, 0, 0.65 * smoothstep(softness, -softness, distance))
}

// Noise from 0 to 1, with detail at three sizes.
pub fn mottle(at: Vec2) -> F32 {
  turned = at.rotate(vec2(0.8, 0.6))
  noise(at) * 0.55 + noise(turned * 2.3 + 17) * 0.3 + noise(turned.perpendicular() * 5.1) * 0.15
}
