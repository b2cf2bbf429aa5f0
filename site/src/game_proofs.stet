// The proofs that compare one game's tick with another's. The page runs none of this.
part of game

spec fn ticked(game: Game) -> Game {
  var later = game
  later.tick()
  later
}

pub proof fn pins_change_no_heat_or_film(game: Game, pins: Pins) {
  claim identical(ticked(Game { ..game, pins }), Game { ..ticked(game), pins })
}

// This is a copy of the tick from before there was any cooling. Only a proof uses it.
fn ticked_as_before(game: Game) -> Game? {
  require not game.is_cooling

  var later = copy game
  if later.is_drilled() { return later }
  (is_lit, was_filming) = (later.lamp != :off, later.film.is_running())
  later.shine()
  later.wall.tick()
  later.film.record(later.wall, is_lit)
  if was_filming and later.film.has_stopped() and later.tool == :lamp { later.tool = :probe }
  later
}

pub proof fn an_uncooled_game_ticks_as_before(game: Game) {
  claim game.is_cooling or ticked_as_before(game)?.wall == ticked(game).wall

  // The old tick also filmed a hand lamp that warmed nothing.
  claim if not game.is_cooling
      and (game.lamp is :off | :sweeping(_) or ticked(game).wall.supplied > game.wall.supplied) {
    identical(some(ticked(game)), ticked_as_before(game))
  }
}
