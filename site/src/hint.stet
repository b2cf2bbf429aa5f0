// One line at the foot of the wall, which says what to do next.
import ./game { Game, Tool }
import ./play

fn advice(game: Game, tool: Tool, is_uncovered: Bool) -> Text? {
  if is_uncovered and game.has_been_warmed() {
    return "Replay the film to see what each thing did."
  }

  if game.is_drilled() { return none }
  match tool {
    :marker(kind) => "Click where you think a {kind.name} is."
    :probe => "Point at the wall to bring out faint things."
    :drill => "Click where the phone is. You get one hole."
    :lamp if not game.has_been_warmed() or game.lamp is :demonstrating(_) =>
      "Drag across the plaster to warm it."
    :lamp if game.lamp != :off => none
    :lamp if game.film.is_running() => "Watch it cool. Deeper things come later."
    :lamp => "Rewind the film, or warm the wall again."
  }
}

pub view Hint() {
  if play.game is some(game) and advice(game, play.tool, play.is_uncovered) is some(words) {
    <p class="hint">{words}</p>
  }
}
