// The check that a wall is fair. It gets the standard sweep, and so does a twin for each target,
// which is the same wall without that target. A target's trace is how the two faces differ.
import ./grid { Spot }
import ./heat { degree }
import ./lamp
import ./scale { Scale, brightest }
import ./things { Thing, wall_with }
import ./wall { Surface, Wall, ticks_per_second }

// A spot stands out if it differs by this much warmth, and by this much of the camera's scale.
const least_warmth = degree / 2
const least_shades = brightest / 12

// Half of a target's spots have to stand out at three looks in a row, within fifteen seconds.
const ticks_per_look = ticks_per_second / 2
const looks_needed = 3
const most_looks = 30

type Twin { wall: Wall, footprint: List<Spot>, looks_seen: Int = 0 }

pub fn every_target_shows(things: [Thing]) -> Bool {
  var wall = wall_with(things), twins = List<Twin>()
  for index, thing in things {
    if not thing.kind.is_target { continue }
    others = things[..index] + things[index + 1..]
    twins.push(Twin { wall: wall_with(others), footprint: thing.footprint() })
  }

  for look in 0..most_looks {
    surface = run_to(edit wall, look)
    for edit twin in twins {
      is_seen = stands_out(twin.footprint, surface, run_to(edit twin.wall, look))
      twin.looks_seen = if is_seen { twin.looks_seen + 1 } else { 0 }
    }

    twins.retain(twin => twin.looks_seen < looks_needed)
    if twins.is_empty() { return true }
  }

  false
}

// Moves a wall on from the look before this one, and returns its face.
fn run_to(edit wall: Wall, look: Int) -> Surface {
  for tick in look * ticks_per_look..(look + 1) * ticks_per_look {
    if tick < lamp.sweep_ticks { lamp.sweep(edit wall, tick) }
    wall.tick()
  }

  wall.surface()
}

fn stands_out(footprint: [Spot], surface: Surface, without: Surface) -> Bool {
  scale = Scale.fitting(surface)
  showing = footprint.count(spot => {
    shades = scale.shade(surface[spot]) - scale.shade(without[spot])
    (surface[spot] - without[spot]).abs() >= least_warmth and shades.abs() >= least_shades
  })

  showing > 0 and showing * 2 >= footprint.size
}
