// How the thermal camera turns the warmth of each spot into a shade, from 0 for the coolest.
import ./grid { Spot, spot_count }
import ./heat { Warmth, degree, lamp_warmth }
import ./wall { Surface }

const room_celsius = 18.0

pub const brightest = 1023
pub type Shade = Int where 0 <= it <= brightest
type Span = Int where 1 <= it <= lamp_warmth

// A scale never narrows beyond these, which is why a pattern fades in the end.
const least_span = 2 * degree
const least_close_span = degree / 2

pub data Scale { low: Warmth, span: Span }

// The scale takes in every reading. It starts at the coolest, and ends at the warmest unless that
// would span less than two degrees.
pub spec fn Scale.is_fitted_to(self, readings: [Warmth]) -> Bool {
  (every warmth in readings { @low <= warmth <= @low + @span })
    and readings.has(@low)
    and @span >= 2000
    and (@span == 2000 or any warmth in readings { warmth == @low + @span })
}

// The scale that takes in the whole wall.
pub fn Scale.fitting(surface: Surface) -> Scale {
  claim result.is_fitted_to(surface)

  covering(surface, least_span)
}

// A scale for just these spots, which brings out faint differences among them.
pub fn Scale.close_on(surface: Surface, spots: [Spot]) -> Scale {
  claim every spot in spots { result.low <= surface[spot] <= result.low + result.span }

  covering(spots.map(spot => surface[spot]), least_close_span)
}

fn covering(readings: [Warmth], least: Span) -> Scale {
  (low, high) = (readings.min() else 0, readings.max() else 0)
  Scale { low, span: max(high - low, least) }
}

pub fn Scale.shade(self, warmth: Warmth) -> Shade {
  claim if warmth <= @low { result == 0 }
  claim if warmth >= @low + @span { result == brightest }

  // In between, the legend is linear, to within one shade.
  claim if @low <= warmth <= @low + @span {
    result * @span <= (warmth - @low) * brightest < (result + 1) * @span
  }

  (warmth - @low).clamp(0, @span) * brightest / @span
}

pub proof fn warmer_is_never_darker(scale: Scale, cooler: Warmth, warmer: Warmth) {
  claim if cooler <= warmer { scale.shade(cooler) <= scale.shade(warmer) }
}

// Each spot's shade comes from its own warmth, and nothing else goes into the picture.
pub fn Scale.picture(self, surface: Surface) -> List<Shade> {
  claim result.size == spot_count
  claim every spot in 0..spot_count { result[spot] == @shade(surface[spot]) }

  surface.map(warmth => @shade(warmth))
}

// What the legend says of its first and last colors. One that's open also stands for all beyond it.
pub data End { warmth: Int, is_open: Bool }
pub data Ends { coolest: End, warmest: End }

// The legend has a true word for every reading, and no end is open without need.
pub spec fn Ends.are_true_of(self, readings: [Warmth]) -> Bool {
  @coolest.is_open == (any warmth in readings { warmth < @coolest.warmth })
    and @warmest.is_open == (any warmth in readings { warmth > @warmest.warmth })
}

pub fn celsius(warmth: Int) -> Text {
  "{(room_celsius + F64(warmth) / F64(degree)).to_fixed(1)} °C"
}
