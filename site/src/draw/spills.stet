// What comes out of the hole. There's always dust, and the rest depends on what the drill struck.
// Each speck's place follows from its number and the time.
import gpu { Buffer }
import graphics { RenderPass }
import math { tau }
import shading {
  Quad, Rgba, Vec2, cos, direction, fract, random, rgba, sin, smoothstep, sqrt, vec2,
}
import ../peel { Peel, drilling_seconds }
import ../things { Kind }
import ./decor { floor_y }

// A speck is the ellipse inside its quad. It fades outward from `core`, and is clear within `gap`.
data Speck { quad: Quad, color: Rgba, core: F32 = 0.7, gap: F32 = -1 }

pub fn draw(edit pass: RenderPass, peel: Peel, struck: Kind?) {
  since = peel.seconds - drilling_seconds
  spilled = match struck {
    some(:pipe) => water(peel.hole, since + 0.3)
    some(:hollow) => moths(peel.hole, since - 1)
    some(:phone) => ringing(peel.hole, since)
    some(:cover) => sparks(peel.hole, since + 0.8)
    none => []
  }

  pass.draw_quads(
    Buffer.of(dust(peel) + spilled),
    :alpha,
    speck => speck.quad,
    (pixel, speck) => {
      out = (pixel.uv * 2 - 1).length()
      cover = smoothstep(1, speck.core, out) * smoothstep(speck.gap, speck.gap + 0.03, out)
      speck.color.rgb().with_alpha(speck.color.a * cover)
    },
  )
}

// Makes `count` specks, one every `interval` seconds, and gives each its number and its age.
fn stream(count: Int, interval: F32, seconds: F32, make: fn(Int, F32) -> Speck) -> List<Speck> {
  born = (seconds / interval + 1).to_int_clamped(0, count)
  List.filled_by(born, number => make(number, max(seconds - F32(number) * interval, 0)))
}

fn dust(peel: Peel) -> List<Speck> {
  puffs = stream(80, drilling_seconds / 80, peel.seconds, (number, age) => {
    at = peel.hole + direction(random(number) * tau) * sqrt(age) * 4 + vec2(0, age * age * 7)
    color = rgba(0.8, 0.72, 0.62, 0.3 * smoothstep(1.6, 0, age))
    Speck { quad: Quad.square(at, 0.5 + age * 3.5), color, core: 0 }
  })

  puffs.filter(puff => puff.color.a > 0)
}

fn water(hole: Vec2, seconds: F32) -> List<Speck> {
  side: F32 = if hole.x < 48 { 1 } else { -1 }
  flight = sqrt((floor_y + 3 - hole.y) / 40) + 0.25
  drops = stream(700, flight / 700, seconds, (number, age) => {
    aloft = fract(age / flight) * flight
    push = vec2(side * 17, -18) + direction(random(number) * tau) * random(-number).powi(2) * 7
    at = hole + push * aloft + vec2(0, 40 * aloft * aloft)
    quad = Quad.stroke(at, at + (push + vec2(0, 80 * aloft)) * 0.02, 0.24)
    Speck { quad, color: rgba(0.45, 0.75, 1, 0.6 * smoothstep(floor_y + 4, floor_y + 2, at.y)) }
  })

  puddle(vec2(hole.x + side * 17 * flight, floor_y + 3.5), seconds - flight) + drops
}

fn puddle(center: Vec2, seconds: F32) -> List<Speck> {
  stream(16, 0.8, seconds, (number, age) => {
    at = center + direction(F32(number) * 2.4) * vec2(2, 0.15) * F32(number)
    size = vec2(24, 2.8) * sqrt(smoothstep(0, 6, age))
    Speck { quad: Quad.rectangle(at, size, 0), color: rgba(0.08, 0.24, 0.42, 0.35) }
  })
}

// A moth is a pair of wings, so the specks go two by two.
fn moths(hole: Vec2, seconds: F32) -> List<Speck> {
  [F32(-1), 1].flat_map(side => stream(12, 0.3, seconds, (number, age) => {
    pace = age * (0.5 + random(number) * 0.5) + F32(number) * 2
    at = hole
      + (vec2(sin(pace), cos(pace * 1.3) * 0.6) * 19 + direction(pace * 6)) * smoothstep(0, 3, age)
    tip = vec2(side * (1 + sin(age * 24) * 0.6), cos(age * 24) * 0.5 - 0.5)
    Speck { quad: Quad.stroke(at + tip * 0.3, at + tip, 0.6), color: rgba(0.9, 0.8, 0.58, 1) }
  }))
}

fn ringing(hole: Vec2, seconds: F32) -> List<Speck> {
  stream(3, 0.25, seconds, (_, age) => {
    grown = fract(age / 2.4)
    color = rgba(0.3, 1, 0.45, (1 - grown).powi(2))
    Speck { quad: Quad.square(hole, 2 + grown * 22), color, core: 0.97, gap: 0.92 }
  })
}

fn sparks(hole: Vec2, seconds: F32) -> List<Speck> {
  flying = stream(160, 0.005, seconds, (number, age) => {
    push = direction(random(number) * tau) * (15 + random(-number) * 35)
    at = hole + push * age + vec2(0, 30 * age * age)
    color = rgba(1, 0.9 - age, 0.1, smoothstep(0.8, 0.3, age))
    Speck { quad: Quad.stroke(at, at + (push + vec2(0, 60 * age)) * 0.05, 0.2), color }
  })

  flying.filter(spark => spark.color.a > 0)
}
