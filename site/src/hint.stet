// One line at the foot of the wall, which says what to do next.
import ./camera
import ./game { Game }
import ./play
import ./things { millimeters }

fn advice(game: Game, is_close: Bool, is_uncovered: Bool) -> Text? {
  if is_uncovered and game.has_been_warmed() {
    return "Replay the film to see what each thing did."
  }

  if game.is_drilled() { return none }
  if game.is_cooling { return "Cooling the wall…" }
  step = try next_step(game, is_close)
  if game.film.has_stopped() { "{step} Warming the wall starts a new film." } else { step }
}

fn next_step(game: Game, is_close: Bool) -> Text? {
  match game.tool {
    :marker(kind) => "Click where you think a {kind.name} is."
    :plaster_pin => "Click sound plaster, away from any trace."
    :spot_pin => "Click the middle of a trace."
    :probe if is_close => "Point at the wall to bring out faint things."
    :probe => "Point to read a spot, or choose Lamp."
    :drill if game.guesses.stop is some(stop) =>
      "Click where the phone is. Your one hole stops at {millimeters(stop)}."
    :drill => "Click where the phone is. You get one hole."
    :lamp if not game.has_been_warmed() or game.lamp is :demonstrating(_) =>
      "Drag across the plaster to warm it."
    :lamp if game.lamp != :off => none
    :lamp if game.film.is_running() => "Watch it cool. Deeper things come later."
    :lamp => "Rewind, or drag across the plaster."
  }
}

pub view Hint() {
  if play.game is some(game) and advice(game, camera.is_close, play.is_uncovered) is some(words) {
    <p class="hint">{words}</p>
  }
}
