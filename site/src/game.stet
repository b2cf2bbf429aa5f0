// One wall, as it's being surveyed. Nothing here is on the GPU, so a game outlasts losing it.
import shading { Vec2 }
import ./film { Film }
import ./guesses { Guesses }
import ./heat { degree }
import ./lamp
import ./puzzle { Puzzle }
import ./things { Kind, wall_with }
import ./wall { Wall }

// A held lamp has moved from one place to the other since the last tick.
pub type Lamp = off | held(from: Vec2, to: Vec2) | sweeping(tick: Int) | demonstrating(tick: Int)

// Where the hand lamp is, if it's lit.
pub fn Lamp.place(self) -> Vec2? {
  match self {
    :held(_, at) => at
    :demonstrating(tick) => lamp.demonstration_place(tick)
    else => none
  }
}

pub type Game {
  pub readonly puzzle: Puzzle,
  pub readonly wall: Wall,
  pub readonly guesses: Guesses,
  pub readonly film: Film = Film(),
  pub readonly lamp: Lamp = :off,
}

pub fn Game.new(take puzzle: Puzzle) -> Game {
  Game { wall: wall_with(puzzle.things), guesses: Guesses(puzzle.room), puzzle }
}

pub fn Game.hold_lamp(edit self, at: Vec2) {
  if @is_drilled() { return }
  @lamp = if @lamp is :held(from, _) { :held(from, at) } else { :held(at, at) }
}

pub fn Game.put_lamp_down(edit self) {
  if @lamp is :held(_, _) { @lamp = :off }
}

pub fn Game.start_sweep(edit self) {
  if not @is_drilled() { @lamp = :sweeping(0) }
}

// This does nothing once the player has made a start of their own.
pub fn Game.demonstrate(edit self) {
  if @lamp == :off and @wall.supplied == 0 and not @is_drilled() { @lamp = :demonstrating(0) }
}

pub fn Game.toggle_mark(edit self, kind: Kind, at: Vec2) { @guesses.toggle_mark(kind, at) }

pub fn Game.drill(edit self, at: Vec2) {
  @guesses.drill(at)
  if @is_drilled() { @lamp = :off }
}

pub fn Game.is_drilled(self) -> Bool { @guesses.hole is not none }

pub fn Game.has_gone_cold(self) -> Bool {
  @wall.supplied > 0
    and not @film.is_running()
    and @wall.surface().all(warmth => warmth < degree / 4)
}

// Drilling ends the survey, and the wall's heat stays as it was then.
pub fn Game.tick(edit self) {
  if @is_drilled() { return }
  @shine()
  @wall.tick()
  @film.record(@wall, @lamp != :off)
}

fn Game.shine(edit self) {
  match @lamp {
    :off => {}
    :held(from, to) => {
      lamp.shine(edit @wall, from, to)
      @lamp = :held(to, to)
    }
    :demonstrating(tick) => {
      lamp.shine(edit @wall, lamp.demonstration_place(tick), lamp.demonstration_place(tick + 1))
      @lamp = if tick + 1 < lamp.demonstration_ticks { :demonstrating(tick + 1) } else { :off }
    }
    :sweeping(tick) => {
      lamp.sweep(edit @wall, tick)
      @lamp = if tick + 1 < lamp.sweep_ticks { :sweeping(tick + 1) } else { :off }
    }
  }
}
