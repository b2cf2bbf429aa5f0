// What makes a wall fair, as words for claims. The page runs none of it. It judges one target at a
// time, with numbers of its own, so that a slip in survey.stet can't change it too.
import ./grid { Spot }
import ./lamp
import ./scale { Scale }
import ./things { Thing, wall_with }
import ./wall { Surface, Wall, ticks_per_second }

// Every pipe, hollow and phone leaves a trace within fifteen seconds.
pub spec fn is_fair(things: [Thing]) -> Bool {
  every index in 0..things.size {
    things[index].kind == :cover or has_left_a_trace(things, index, 30)
  }
}

// The thing has been seen three times in a row, in this many looks.
pub spec fn has_left_a_trace(things: [Thing], index: Int, looks: Int) -> Bool {
  require 0 <= index < things.size

  any third in 3..=looks {
    is_seen(things, index, third - 2)
      and is_seen(things, index, third - 1)
      and is_seen(things, index, third)
  }
}

// There's a look at the end of each half second, and the first is number 1.
pub spec fn is_seen(things: [Thing], index: Int, look: Int) -> Bool {
  require 0 <= index < things.size

  ticks = look * ticks_per_second / 2
  swept(wall_with(things), ticks) is some(wall)
    and swept(wall_without(things, index), ticks) is some(twin)
    and is_noticeable(things[index].footprint(), wall.surface(), twin.surface())
}

pub fn wall_without(things: [Thing], index: Int) -> Wall {
  require 0 <= index < things.size

  wall_with(things[..index] + things[index + 1..])
}

// Half of the spots differ by half a degree, and by 85 shades, which is a twelfth of the scale.
pub spec fn is_noticeable(spots: [Spot], face: Surface, without: Surface) -> Bool {
  scale = Scale.fitting(face)
  differing = spots.count(
    spot => (face[spot] - without[spot]).abs() >= 500
      and (scale.shade(face[spot]) - scale.shade(without[spot])).abs() >= 85
  )

  spots.size > 0 and differing * 2 >= spots.size
}

// A wall, this many ticks after the start of one standard sweep.
pub spec fn swept(cold: Wall, ticks: Int) -> Wall? {
  if ticks <= 0 { return cold }
  if ticks > Int.max_value() { return none }  // A proof's numbers have no limit, but code's do.
  one_tick_on(try swept(cold, ticks - 1), ticks - 1)
}

// The sweep lasts two seconds. To a proof, this is none if it would panic.
pub fn one_tick_on(before: Wall, tick: Int) -> Wall? {
  var wall = copy before
  if tick < 2 * ticks_per_second { lamp.sweep(edit wall, tick) }
  wall.tick()
  wall
}
