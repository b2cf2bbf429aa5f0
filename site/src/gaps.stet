// What a lettered pin reads against the plaster pin. It's all worked out from the film's shots.
import ./film { Film, Shot, shots_per_second }
import ./grid { Spot }
import ./heat { degree }
import ./pins { Letter, Pins }

// Gaps begin this many shots after a pin's warmest.
pub const first_delay = 2 * shots_per_second
const least_clear_gap = degree / 2

// The deepest things may have no clear gap until this many shots after a pin's warmest.
const settling_delay = 10 * shots_per_second

// How much warmer a spot is than the plaster, `delay` shots after each was at its warmest.
pub data Gap { delay: Int, warmth: Int }

// A finding holds `so_far` while the film runs, and is for that time `or_later` if the film stopped
// before its gap had begun to close.
pub table Standing | ending: Str {
  settled          | ""
  so_far           | " so far"
  or_later         | " or later"
}

pub type Finding =
  | no_plaster_pin
  | lost_start
  | too_little_film
  | no_clear_gap(standing: Standing)
  | widest(gap: Gap, standing: Standing)

pub data Trace { letter: Letter, gaps: List<Gap>, finding: Finding }

// There's one for each lettered pin, from A to C.
pub fn traces(pins: Pins, film: Film) -> List<Trace> {
  claim result.size == pins.lettered.size
  claim every pin in pins.lettered {
    any trace in result { trace.letter == pin.letter }
  }

  claim every trace in result { trace.is_true_of(pins, film) }

  pins.lettered.sorted_by(pin => Int(pin.letter)).map(pin => {
    plaster = pins.plaster
      else return Trace { letter: pin.letter, gaps: [], finding: :no_plaster_pin }
    if film.first > 0 {
      return Trace { letter: pin.letter, gaps: [], finding: :lost_start }
    }

    gaps = gaps_between(film.shots, pin.spot, plaster)
    Trace { letter: pin.letter, gaps, finding: finding_in(gaps, film.is_running()) }
  })
}

pub spec fn Trace.is_true_of(self, pins: Pins, film: Film) -> Bool {
  any pin in pins.lettered {
    pin.letter == @letter
      and if pins.plaster is some(plaster) {
        if film.first == 0 {
          are_gaps_between(@gaps, film.shots, pin.spot, plaster)
            and @finding.is_found_in(@gaps, film.is_running())
        } else {
          @gaps.is_empty() and @finding is :lost_start
        }
      } else {
        @gaps.is_empty() and @finding is :no_plaster_pin
      }
  }
}

// The sweep reaches the left first, so each spot is timed from its own warmest shot.
fn gaps_between(shots: [Shot], spot: Spot, plaster: Spot) -> List<Gap> {
  claim are_gaps_between(result, shots, spot, plaster)

  if shots.is_empty() { return [] }
  (start, plaster_start) = (warmest_shot(shots, spot), warmest_shot(shots, plaster))
  count = shots.size - max(start, plaster_start) - first_delay
  List.filled_by(max(count, 0), index => {
    delay = first_delay + index
    warmth = shots[start + delay].surface[spot] - shots[plaster_start + delay].surface[plaster]
    Gap { delay, warmth }
  })
}

spec fn are_gaps_between(gaps: [Gap], shots: [Shot], spot: Spot, plaster: Spot) -> Bool {
  if shots.is_empty() { return gaps.is_empty() }
  any start in 0..shots.size {
    any plaster_start in 0..shots.size {
      is_first_warmest(shots, spot, start)
        and is_first_warmest(shots, plaster, plaster_start)
        and gaps.size == max(shots.size - max(start, plaster_start) - 20, 0)
        and every index, gap in gaps {
          gap.delay == 20 + index
            and gap.warmth
              == shots[start + 20 + index].surface[spot]
                - shots[plaster_start + 20 + index].surface[plaster]
        }
    }
  }
}

fn warmest_shot(shots: [Shot], spot: Spot) -> Int {
  require not shots.is_empty()
  claim is_first_warmest(shots, spot, result)

  var warmest = 0
  for index, shot in shots {
    if shot.surface[spot] > shots[warmest].surface[spot] { warmest = index }
  }

  warmest
}

spec fn is_first_warmest(shots: [Shot], spot: Spot, at: Int) -> Bool {
  0 <= at < shots.size
    and (every shot in shots { shot.surface[spot] <= shots[at].surface[spot] })
    and every earlier in 0..at { shots[earlier].surface[spot] < shots[at].surface[spot] }
}

fn finding_in(gaps: [Gap], is_filming: Bool) -> Finding {
  claim result.is_found_in(gaps, is_filming)

  widest = gaps.min_by(gap => -gap.warmth.abs()) else return :too_little_film
  last = gaps[gaps.size - 1]
  is_clear = widest.warmth.abs() >= least_clear_gap
  if is_filming {
    if is_clear { :widest(widest, :so_far) } else { :no_clear_gap(:so_far) }
  } else if is_clear {
    :widest(widest, if last.warmth.abs() == widest.warmth.abs() { :or_later } else { :settled })
  } else if last.delay >= settling_delay {
    :no_clear_gap(:settled)
  } else {
    :too_little_film
  }
}

spec fn Finding.is_found_in(self, gaps: [Gap], is_filming: Bool) -> Bool {
  are_faint = every gap in gaps { -500 < gap.warmth < 500 }
  are_enough = not gaps.is_empty() and (is_filming or gaps[gaps.size - 1].delay >= 100)
  match self {
    :no_plaster_pin | :lost_start => false
    :too_little_film => are_faint and not are_enough
    :no_clear_gap(standing) =>
      are_faint and are_enough and (standing == :so_far) == is_filming and standing != :or_later
    :widest(widest, standing) => widest.warmth.abs() >= 500
      and (every gap in gaps { gap.warmth.abs() <= widest.warmth.abs() })
      and (any at in 0..gaps.size {
        gaps[at] == widest
          and every earlier in 0..at { gaps[earlier].warmth.abs() < widest.warmth.abs() }
      })
      and (standing == :so_far) == is_filming
      and (standing == :or_later)
        == (not is_filming and gaps[gaps.size - 1].warmth.abs() >= widest.warmth.abs())
  }
}

pub fn Finding.words(self) -> Text {
  match self {
    :no_plaster_pin => "needs the plaster pin"
    :lost_start => "film has lost its start"
    :too_little_film => "not enough film"
    :no_clear_gap(standing) => "no clear gap{standing.ending}"
    :widest(gap, standing) => {
      degrees = (F64(gap.warmth.abs()) / F64(degree)).to_fixed(1)
      seconds = (F64(gap.delay) / F64(shots_per_second)).to_fixed(1)
      side = if gap.warmth > 0 { "warmer" } else { "cooler" }
      "{degrees} °C {side} at {seconds} s{standing.ending}"
    }
  }
}
