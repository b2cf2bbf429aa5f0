// The sizes that overlay.stet draws by, and the areas that labels.stet therefore keeps clear of.
// They're in cells.
import shading { Vec2, vec2 }
import ./guesses { Mark }

// Each piece of writing takes this much room at its largest, which the styles make 3.2 cells high.
const half_line: F32 = 1.6
const call_half_size = vec2(7, half_line)
const letter_half_size = vec2(half_line, 1.5)
const number_width: F32 = 2.1

// A mark's call begins this far to one side of it, and its number this far to the other.
pub const caption_offset: F32 = 2.9
pub const mark_radius: F32 = 1.9

pub const pin_radius: F32 = 2.3
pub const pin_letter_offset = vec2(-2.9, 3)

// These allow for the outline round a mark or a pin.
const mark_outline: F32 = 0.1
const pin_outline: F32 = 0.2

// A depth's line starts at the edge of its writing when that's at its usual size, which is smaller.
pub const usual_label_half_size = vec2(3.6, 1.3)
const label_growth: F32 = 2.4
pub const label_half_size = vec2(usual_label_half_size.x + label_growth, half_line)

pub data Area { center: Vec2, half_size: Vec2 }

pub fn Area.overlaps(self, other: Area) -> Bool {
  apart = (@center - other.center).abs() - @half_size - other.half_size
  apart.x < 0 and apart.y < 0
}

// A call is written to the right of its mark, unless it would run off the picture.
pub fn is_called_on_the_left(mark: Mark) -> Bool { mark.at.x > 80 }

// This has room for the mark's number on either side.
pub fn mark_area(mark: Mark) -> Area {
  half_size = vec2(caption_offset + number_width, mark_radius + mark_outline)
  Area { center: mark.at, half_size }
}

pub fn call_area(mark: Mark) -> Area {
  side: F32 = if is_called_on_the_left(mark) { -1 } else { 1 }
  center = mark.at + vec2(side * (caption_offset + call_half_size.x), 0)
  Area { center, half_size: call_half_size }
}

// This takes in the pin's ring and its letter.
pub fn pin_area(at: Vec2) -> Area {
  ring = vec2(1, 1) * (pin_radius + pin_outline)
  top_left = (-ring).min(pin_letter_offset - letter_half_size)
  bottom_right = ring.max(pin_letter_offset + letter_half_size)
  Area { center: at + (top_left + bottom_right) / 2, half_size: (bottom_right - top_left) / 2 }
}

test "the areas come to just these sizes" {
  mark = Mark { kind: :phone, at: vec2(0, 0) }
  expect mark_area(mark) == Area { center: vec2(0, 0), half_size: vec2(5, 2) }
  expect call_area(mark) == Area { center: vec2(9.9, 0), half_size: vec2(7, 1.6) }
  expect pin_area(vec2(0, 0)) == Area { center: vec2(-1, 1), half_size: vec2(3.5, 3.5) }
  expect label_half_size == vec2(6, 1.6)
}
