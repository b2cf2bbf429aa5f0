// The game that's on the screen, and the player's hand in it.
import shading { Vec2 }
import ./game { Game, Tool }
import ./peel { Peel }
import ./pins { Pins }
import ./puzzle { Puzzle }
import ./things { Depth }
import ./wall { ticks_per_second }

const tick_seconds = 1.0 / F64(ticks_per_second)

pub var game: Game? = none
pub var pointer: Vec2? = none

// How long this wall has been up, and how much of that its ticks haven't yet covered.
pub var seconds = 0.0
var unspent = 0.0
var seconds_drilled = 0.0

pub live tool: Tool = @game?.tool else :lamp
pub live pins = @game?.pins else Pins()
pub live is_cooling = @game?.is_cooling == true
pub live can_cool = @game?.can_be_cooled() == true
pub live peel = (@game?.guesses.hole).map(hole => Peel { hole, seconds: F32(@seconds_drilled) })
pub live is_uncovered = @peel?.is_over() == true

pub fn begin(take puzzle: Puzzle) {
  @game = Game(puzzle)
  (@seconds, @seconds_drilled) = (0.0, 0.0)
}

pub fn pick_up(tool: Tool) {
  if edit @game is some(game) { game.pick_up(tool) }
}

pub fn put_lamp_away() {
  if edit @game is some(game) { game.put_lamp_away() }
}

pub fn call(index: Int, depth: Depth?) {
  if edit @game is some(game) { game.call(index, depth) }
}

pub fn set_stop(stop: Depth?) {
  if edit @game is some(game) { game.set_stop(stop) }
}

pub fn press(at: Vec2) {
  @pointer = at
  if edit @game is some(game) {
    match game.tool {
      :lamp => game.hold_lamp(at)
      :probe => {}
      :marker(kind) => game.toggle_mark(kind, at)
      :plaster_pin => game.toggle_plaster_pin(at)
      :spot_pin => game.toggle_spot_pin(at)
      :drill => game.drill(at)
    }
  }
}

pub fn move_to(at: Vec2) {
  @pointer = at
  if edit @game is some(game) and game.lamp is :held(_, _, _) { game.hold_lamp(at) }
}

pub fn leave() {
  release()
  @pointer = none
}

pub fn release() {
  if edit @game is some(game) { game.put_lamp_down() }
}

pub fn sweep() {
  if edit @game is some(game) { game.start_sweep() }
}

pub fn start_cooling() {
  if edit @game is some(game) { game.start_cooling() }
}

pub fn demonstrate() {
  if edit @game is some(game) { game.demonstrate() }
}

pub fn advance(elapsed: F64) {
  @seconds += elapsed
  if @peel is not none { @seconds_drilled += elapsed }
  @unspent += elapsed
  while @unspent >= tick_seconds {
    @unspent -= tick_seconds
    if edit @game is some(game) { game.tick() }
  }
}
