// The pins that the player reads depth with: one for sound plaster, and three with letters.
import shading { Vec2 }
import ./clicks { is_within_a_click }
import ./grid { Spot, center_of, spot_under }

pub table Letter | label: Str | color: Literal {
  a              | "A"        | "#ff9ecb"
  b              | "B"        | "#5eead4"
  c              | "C"        | "#d9f56b"
}

pub data Pin { letter: Letter, spot: Spot }

// The lettered pins are in order of age, and the oldest is first.
pub type Pins { pub readonly plaster: Spot? = none, pub readonly lettered: List<Pin> = [] }
  claim every letter: Letter { @lettered.count(pin => pin.letter == letter) <= 1 }

pub fn Pins.new() -> Pins {
  claim result.is_empty()

  Pins {}
}

pub fn Pins.is_empty(self) -> Bool { @plaster is none and @lettered.is_empty() }

pub fn Pins.toggle_plaster(edit self, at: Vec2) {
  spot = spot_under(at) else return
  is_here = @plaster is some(pinned) and is_within_a_click(center_of(pinned), at)
  @plaster = if is_here { none } else { spot }
}

// Takes away the pin that's here, or else places the first letter that's free. If none is, the
// oldest pin is moved.
pub fn Pins.toggle_lettered(edit self, at: Vec2) {
  spot = spot_under(at) else return
  if @lettered.find_where(pin => is_within_a_click(center_of(pin.spot), at)) is some(here) {
    _ = @lettered.remove(here)
    return
  }

  free = Letter.all.first_where(letter => not @lettered.any(pin => pin.letter == letter))
  letter = free else @lettered.remove(0).letter
  @lettered.push(Pin { letter, spot })
}
