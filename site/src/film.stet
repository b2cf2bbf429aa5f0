// The camera's recording of the wall's face, so that a pattern that has faded can be seen again.
import ./grid { spot_count }
import ./wall { Surface, Wall, ticks_per_second }

pub const shots_per_second = 10
const ticks_per_shot = ticks_per_second / shots_per_second
pub const most_shots = 45 * shots_per_second

// The film stops this long after the last warming, or a long wait would push out all that's of use.
const run_on_ticks = 30 * ticks_per_second

pub data Shot { surface: Frozen<Surface>, average: Int }

// Shots keep their numbers when the oldest are dropped, so `first` is the number of the first one.
pub type Film {
  pub readonly shots: List<Shot> = [],
  pub readonly first: Int = 0,
  ticks: Int = 0,
  ticks_left: Int = 0,
}
  claim @shots.size <= most_shots and @first >= 0 and @ticks_left >= 0
  claim every shot in @shots { shot.average == shot.surface.sum() / spot_count }

// The readings in the shot that has just this number.
pub spec fn Film.readings(self, number: Int) -> Surface? {
  if 0 <= number - @first < @shots.size { @shots[number - @first].surface.value } else { none }
}

// Each shot is just as the earlier film had it, except that the last may be a new one with these
// readings. Only a film that had stopped may use a number again.
pub spec fn Film.only_adds(self, earlier: Film, surface: Surface) -> Bool {
  every number: Int {
    is_new = number == @first + @shots.size - 1
      and (earlier.readings(number) is none or earlier.ticks_left <= 0)
    if @readings(number) is some(shown) {
      shown == earlier.readings(number) or (is_new and shown == surface)
    }
  }
}

// It's just as it was, or else it was running and is now nearer to its end.
pub spec fn Film.only_runs_out(self, earlier: Film) -> Bool {
  identical(self, earlier) or @ticks_left < earlier.ticks_left
}

pub fn Film.new() -> Film {
  claim result.shots.is_empty()

  Film {}
}

pub fn Film.is_running(self) -> Bool { @ticks_left > 0 }

pub fn Film.has_stopped(self) -> Bool { not @is_running() and not @shots.is_empty() }

pub fn Film.last(self) -> Int { @first + max(@shots.size - 1, 0) }

// The number of the nearest shot that's still on the film.
pub fn Film.nearest(self, number: Int) -> Int {
  claim if @readings(number) is not none { result == number }

  number.clamp(@first, @last())
}

pub fn Film.shot(self, number: Int) -> Shot? { @shots.get(@nearest(number) - @first) }

// This is called at each tick. Warming the wall after the film has stopped begins a new one.
pub fn Film.record(edit self, wall: Wall, is_warming: Bool) {
  claim @only_adds(old self, wall.surface())

  // A shot only goes to make room on a full film, or when the lamp begins a new one.
  claim (is_warming and not (old self).is_running())
    or (@first == old @first and @shots.size >= old @shots.size)
    or (@first == old @first + 1 and @shots.size == 450)

  // A new film's shots are numbered from 0, so it has lost none for as long as it has that one.
  claim if is_warming and not (old self).is_running() { @first == 0 and @shots.size == 1 }

  // The film does run, and takes the wall as it is.
  claim if is_warming { @is_running() }
  claim if @is_running() and @ticks % ticks_per_shot == 1 { @readings(@last()) == wall.surface() }

  if is_warming and not @is_running() { self = Film() }
  @ticks_left = if is_warming { run_on_ticks } else { max(@ticks_left - 1, 0) }
  if not @is_running() { return }
  if @ticks % ticks_per_shot == 0 { @add(wall.surface()) }
  @ticks += 1
}

pub fn Film.stop(edit self) {
  claim not @is_running() and identical(@shots, old @shots) and @first == old @first

  @ticks_left = 0
}

fn Film.add(edit self, take surface: Surface) {
  average = surface.sum() / spot_count
  @shots.push(Shot { surface: Frozen.of(surface), average })
  if @shots.size > most_shots {
    _ = @shots.remove(0)
    @first += 1
  }
}
