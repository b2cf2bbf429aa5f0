// The check that a wall is fair. It gets the standard sweep, and so does a twin for each target,
// which is the same wall without that target. A target's trace is how the two faces differ.
import ./fairness { has_left_a_trace, is_fair, is_noticeable, is_seen, swept, wall_without }
import ./grid { Spot }
import ./heat { degree }
import ./lamp
import ./scale { Scale, brightest }
import ./things { Thing, wall_with }
import ./wall { Surface, Wall, ticks_per_second }

// A spot stands out if it differs by this much warmth, and by this much of the camera's scale.
const least_warmth = degree / 2
const least_shades = brightest / 12

// Half of a target's spots have to stand out at three looks in a row, within fifteen seconds.
const ticks_per_look = ticks_per_second / 2
const looks_needed = 3
const most_looks = 30

// `target` is the place among the things of the one that's left out.
type Twin { target: ProofOnly<Int>, wall: Wall, footprint: List<Spot>, looks_seen: Int = 0 }

pub fn every_target_shows(things: [Thing]) -> Bool {
  claim result == is_fair(things)

  var wall = wall_with(things), twins = List<Twin>()
  for index, thing in things {
    invariant every twin in twins { twin.is_waiting(things, 0) }
    invariant every other in 0..index { is_accounted_for(things, other, twins, 0) }

    if not thing.kind.is_target { continue }
    others = things[..index] + things[index + 1..]
    twins.push(Twin {
      target: proof_only(index),
      wall: wall_with(others),
      footprint: thing.footprint(),
    })
  }

  for look in 0..most_looks {
    invariant wall == swept(wall_with(things), look * ticks_per_look)
    invariant every twin in twins { twin.is_waiting(things, look) }
    invariant every index in 0..things.size { is_accounted_for(things, index, twins, look) }
    invariant look == 0 or twins.size > 0

    surface = run_to(edit wall, look)
    spec before = twins
    for at, edit twin in twins {
      invariant twins.size == before.size
      invariant every i in 0..twins.size { twins[i].target == before[i].target }
      invariant every i in 0..at { twins[i].has_had(things, look + 1) }
      invariant every i in at..twins.size { twins[i].is_waiting(things, look) }

      is_showing = stands_out(twin.footprint, surface, run_to(edit twin.wall, look))
      prove is_showing == is_seen(things, twin.target, look + 1)
      twin.looks_seen = if is_showing { twin.looks_seen + 1 } else { 0 }
    }

    prove every index in 0..things.size { is_accounted_for(things, index, twins, look + 1) }
    twins.retain(twin => twin.looks_seen < looks_needed)
    prove every index in 0..things.size { is_accounted_for(things, index, twins, look + 1) }
    if twins.is_empty() { return true }
  }

  prove twins[0].is_waiting(things, most_looks)
  false
}

// Moves a wall on from the look before this one, and returns its face.
fn run_to(edit wall: Wall, look: Int) -> Surface {
  proved require 0 <= look < most_looks
  claim result == wall.surface()
  claim every cold: Wall {
    if old wall == swept(cold, look * ticks_per_look) {
      wall == swept(cold, (look + 1) * ticks_per_look)
    }
  }

  for tick in look * ticks_per_look..(look + 1) * ticks_per_look {
    invariant every cold: Wall {
      if old wall == swept(cold, look * ticks_per_look) { wall == swept(cold, tick) }
    }

    if tick < lamp.sweep_ticks { lamp.sweep(edit wall, tick) }
    wall.tick()
  }

  wall.surface()
}

fn stands_out(footprint: [Spot], surface: Surface, without: Surface) -> Bool {
  claim result == is_noticeable(footprint, surface, without)

  scale = Scale.fitting(surface)
  showing = footprint.count(spot => {
    shades = scale.shade(surface[spot]) - scale.shade(without[spot])
    (surface[spot] - without[spot]).abs() >= least_warmth and shades.abs() >= least_shades
  })

  showing > 0 and showing * 2 >= footprint.size
}

// The twin is as it should be after this many looks.
spec fn Twin.has_had(self, things: [Thing], looks: Int) -> Bool {
  0 <= @target < things.size
    and things[@target].kind != :cover
    and @footprint == things[@target].footprint()
    and @wall == swept(wall_without(things, @target), looks * ticks_per_look)
    and 0 <= @looks_seen <= 3
    and (@looks_seen >= 1) == (looks >= 1 and is_seen(things, @target, looks))
    and (@looks_seen >= 2)
      == (looks >= 2 and is_seen(things, @target, looks) and is_seen(things, @target, looks - 1))
    and (@looks_seen == 3) == has_left_a_trace(things, @target, looks)
}

spec fn Twin.is_waiting(self, things: [Thing], looks: Int) -> Bool {
  @has_had(things, looks) and @looks_seen < 3
}

// No target is forgotten: each has left its trace, or still has its twin.
spec fn is_accounted_for(things: [Thing], index: Int, twins: [Twin], looks: Int) -> Bool {
  require 0 <= index < things.size

  things[index].kind == :cover
    or has_left_a_trace(things, index, looks)
    or any twin in twins { twin.target == index }
}
