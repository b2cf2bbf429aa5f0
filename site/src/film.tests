import ./things { wall_with }

// The lamp warms one more spot at each tick, so a shot shows when it was taken.
fn filmed(lit_ticks: Int, dark_ticks: Int) -> Film {
  var wall = wall_with([]), film = Film()
  for tick in 0..lit_ticks + dark_ticks {
    wall.warm(tick, 256)
    film.record(wall, tick < lit_ticks)
  }

  film
}

fn tick_of(shot: Shot?) -> Int? { (try shot).surface.find_last_where(warmth => warmth > 0) }

test "nothing is filmed until the lamp is lit" { expect filmed(0, 50).shot(0) is none }

test "the film has ten shots a second, and stops half a minute after the lamp" {
  film = filmed(60, 3000)
  expect film.shots.size == 320
  expect tick_of(film.shot(10)) == 30
  expect film.shots[10].average == 322
}

test "a long film drops its oldest shots, and the rest keep their numbers" {
  film = filmed(1500, 0)
  expect (film.first, film.last()) == (50, 499)
  expect tick_of(film.shot(100)) == 300 and tick_of(film.shot(0)) == 150
}

test "lighting the lamp goes on with a running film, and replaces a stopped one" {
  var running = filmed(30, 30), stopped = filmed(30, 1000)
  running.record(wall_with([]), true)
  stopped.record(wall_with([]), true)
  expect (running.shots.size, stopped.shots.size) == (21, 1)
}
