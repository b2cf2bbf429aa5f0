// The thermal camera's settings, and what it's showing.
import shading { smoothstep }
import ./draw/thermal { Screen }
import ./film { Film, shots_per_second }
import ./game { Game, Tool }
import ./grid { Spot, spot_count, spot_under, spots_near }
import ./heat { Warmth }
import ./palettes { Palette }
import ./play
import ./scale { End, Ends, Scale }
import ./wall { Surface }

const seconds_to_raise = 0.45
pub const close_reach: F32 = 12

pub var is_up = false
pub var is_close = false
pub var palette = Palette.iron

// The camera comes up by itself once the wall has been warmed, unless the player has already
// chosen.
var is_waiting = true
var raised = 0.0

// A replay's place on the film is counted in shots, and may be between two.
type Playback = present | paused(number: Int) | replaying(place: F64)

var playback = Playback.present

pub live film = play.game?.film else Film()

// This is none while the camera shows the wall as it is now. A running film may drop the shot that
// was chosen, and the clock then moves on with the picture.
pub live shot_number: Int? = match @playback {
  :present => none
  :paused(number) => @film.nearest(number)
  :replaying(place) => @film.nearest(place.to_int_clamped())
}

live surface: Surface = if @shot_number is some(number) and @film.shot(number) is some(shot) {
  shot.surface.value
} else {
  play.game?.surface() else List.filled(spot_count, 0)
}

pub live probed_spot = if play.pointer is some(at) { spot_under(at) } else { none }
pub live reading = @probed_spot.map(spot => reading_at(spot))

live close_spots: List<Spot> = if @is_close
    and @probed_spot is not none
    and play.pointer is some(at) {
  spots_near(at, close_reach)
} else {
  []
}

pub live scale = if @close_spots.is_empty() {
  Scale.fitting(@surface)
} else {
  Scale.close_on(@surface, @close_spots)
}

task make_way_for_the_drill {
  run while play.peel is not none

  set_up(false)
}

// There's nothing to see on a wall whose face has gone cold, so the camera waits for the lamp
// again.
task rest_when_faded {
  run while play.peel is none and play.game?.has_faded() == true

  if @shot_number is none { (@is_up, @is_waiting) = (false, true) }
}

pub fn reset() {
  (@is_up, @is_close, @is_waiting) = (false, false, true)
  go_live()
}

pub fn set_up(is_up: Bool) { (@is_up, @is_waiting) = (is_up, false) }

pub fn set_palette(palette: Palette) { @palette = palette }

pub fn toggle_close() {
  claim before play.pick_up(tool) { tool != :lamp }

  @is_close = not @is_close
  if @is_close {
    set_up(true)
    play.pick_up(:probe)
  }
}

pub fn go_live() { @playback = :present }

pub fn rewind(number: Int) {
  claim has_put_the_lamp_away(old play.game, play.game)

  @playback = if number < @film.last() { :paused(number) } else { :present }
  turn_to_the_film()
}

pub fn replay() {
  claim has_put_the_lamp_away(old play.game, play.game)

  @playback = :replaying(F64(@film.first))
  turn_to_the_film()
}

// On a touch screen, pointing at a spot to read it is also a press, which mustn't warm the wall.
fn turn_to_the_film() {
  claim has_put_the_lamp_away(old play.game, play.game)

  set_up(true)
  if not @film.shots.is_empty() { play.put_lamp_away() }
}

pub fn follow_the_lamp() {
  // A lit lamp takes the camera off the film. One that's been let go or put away doesn't, and nor
  // does a sweep that's finishing after Cool the wall.
  claim if play.game is some(game) {
    match game.lamp {
      :held(_, _, _) | :sweeping(_) | :demonstrating(_) if not game.is_cooling =>
        @playback is :present
      else => identical(@playback, old @playback)
    }
  }

  if play.game is some(game) and not game.is_cooling and game.lamp is not :off | :lifted(_) {
    go_live()
  }
}

pub fn advance(elapsed: F64) {
  follow_the_lamp()
  if @playback is :replaying(place) {
    next = place + elapsed * F64(shots_per_second)
    @playback = if next < F64(@film.last()) { :replaying(next) } else { :present }
  }

  if @is_waiting and play.game is some(game) and game.film.is_running() and game.lamp == :off {
    set_up(true)
  }

  change = elapsed / seconds_to_raise
  @raised = (@raised + (if @is_up { change } else { -change })).clamp(0.0, 1.0)
}

pub fn screen() -> Screen {
  claim result.palette == @palette and result.shades.size == spot_count
  claim if play.game is some(game) and true_readings(game, @shot_number) is some(readings) {
    // The picture and the legend's scale both come from the same true readings.
    (every spot in 0..spot_count { result.shades[spot] == @scale.shade(readings[spot]) })
      and ((@is_close and not @close_spots.is_empty()) or @scale.is_fitted_to(readings))
  }

  // A close look's scale takes in all of those readings that are inside its ring.
  claim if play.game is some(game) and true_readings(game, @shot_number) is some(readings) {
    every spot in @close_spots { @scale.low <= readings[spot] <= @scale.low + @scale.span }
  }

  // The clock never names a shot that has gone from the film.
  claim if play.game is some(game) and not game.film.shots.is_empty() {
    true_readings(game, @shot_number) is not none
  }

  Screen {
    shades: @scale.picture(@surface),
    palette: @palette,
    raised: smoothstep(0, 1, F32(@raised)),
  }
}

pub fn legend_ends() -> Ends {
  claim result.coolest.warmth == @scale.low and result.warmest.warmth == @scale.low + @scale.span
  claim if play.game is some(game) and true_readings(game, @shot_number) is some(readings) {
    result.are_true_of(readings)
  }

  (low, high) = (@scale.low, @scale.low + @scale.span)
  Ends {
    coolest: End { warmth: low, is_open: @surface.any(warmth => warmth < low) },
    warmest: End { warmth: high, is_open: @surface.any(warmth => warmth > high) },
  }
}

fn reading_at(spot: Spot) -> Warmth {
  claim if play.game is some(game) and true_readings(game, @shot_number) is some(readings) {
    result == readings[spot]
  }

  @surface[spot]
}

// Where there's a film to spoil, the lamp has left the player's hand, and any other tool hasn't.
spec fn has_put_the_lamp_away(before: Game?, after: Game?) -> Bool {
  if before is some(game) and not game.film.shots.is_empty() and not game.is_drilled() {
    after?.tool == if game.tool == :lamp { Tool.probe } else { game.tool }
  }
}

// The wall's own face as it is now, or as it was filmed in just this shot.
spec fn true_readings(game: Game, shot_number: Int?) -> Surface? {
  if shot_number is some(number) { game.film.readings(number) } else { game.surface() }
}
