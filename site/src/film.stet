// The camera's recording of the wall's face, so that a pattern that has faded can be seen again.
import ./grid { spot_count }
import ./wall { Surface, Wall, ticks_per_second }

pub const shots_per_second = 10
const ticks_per_shot = ticks_per_second / shots_per_second
const most_shots = 45 * shots_per_second

// The film stops this long after the lamp goes out, or a long wait would push out all that's of
// use.
const run_on_ticks = 30 * ticks_per_second

pub data Shot { surface: Frozen<Surface>, average: Int }

// Shots keep their numbers when the oldest are dropped, so `first` is the number of the first one.
pub type Film {
  pub readonly shots: List<Shot> = [],
  pub readonly first: Int = 0,
  ticks: Int = 0,
  ticks_left: Int = 0,
}

pub fn Film.new() -> Film { Film {} }

pub fn Film.is_running(self) -> Bool { @ticks_left > 0 }

pub fn Film.last(self) -> Int { @first + max(@shots.size - 1, 0) }

// The nearest shot that's still on the film.
pub fn Film.shot(self, number: Int) -> Shot? { @shots.get(number.clamp(@first, @last()) - @first) }

// This is called at each tick. Lighting the lamp after the film has stopped begins a new one.
pub fn Film.record(edit self, wall: Wall, is_lit: Bool) {
  if is_lit and not @is_running() { self = Film() }
  @ticks_left = if is_lit { run_on_ticks } else { max(@ticks_left - 1, 0) }
  if not @is_running() { return }
  if @ticks % ticks_per_shot == 0 { @add(wall.surface()) }
  @ticks += 1
}

fn Film.add(edit self, take surface: Surface) {
  average = surface.sum() / spot_count
  @shots.push(Shot { surface: Frozen.of(surface), average })
  if @shots.size > most_shots {
    _ = @shots.remove(0)
    @first += 1
  }
}
