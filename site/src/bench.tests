// What the tests share for working on walls and games without a page.
import shading { Vec2, vec2 }
import ./game { Game }
import ./lamp
import ./things { Depth, Thing }
import ./wall { Wall }

pub fn straight_pipe(depth: Depth, from: Vec2, to: Vec2) -> Thing {
  Thing { ..Thing.centered(:pipe, depth, from), end: to }
}

pub fn upright_pipe(depth: Depth, x: F32) -> Thing {
  straight_pipe(depth, vec2(x, -5), vec2(x, 65))
}

// One tick, counted from the start of an Even sweep. The game, the survey and fairness.stet each
// have their own, and this is kept apart from those so that it can check them.
pub fn tick_from_sweep(edit wall: Wall, tick: Int) {
  if tick < 60 { lamp.sweep(edit wall, tick) }
  wall.tick()
}

pub fn run_from_sweep(edit wall: Wall, ticks: Int) {
  for tick in 0..ticks { tick_from_sweep(edit wall, tick) }
}

pub fn run(edit game: Game, ticks: Int) {
  for _ in 0..ticks { game.tick() }
}

// Returns the number of ticks that it took.
pub fn finish_cooling(edit game: Game) -> Int {
  var ticks = 0
  while game.is_cooling {
    game.tick()
    ticks += 1
  }

  ticks
}

// A pin's reading has the same words, and its figures are within 0.2 °C and 0.3 s. That's as far as
// the heat that's left in a cooled wall may move them.
pub fn is_about(reading: Str, wanted: Str) -> Bool {
  (words, wanted_words) = (reading.words().list(), wanted.words().list())
  words.size == wanted_words.size and every index, word in wanted_words {
    if word.to_float() is some(figure) and words[index].to_float() is some(found) {
      (found - figure).abs() < if index == 0 { 0.21 } else { 0.31 }
    } else {
      words[index] == word
    }
  }
}
