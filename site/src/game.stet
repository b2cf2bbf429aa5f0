// One wall, as it's being surveyed. Nothing here is on the GPU, so a game outlasts losing it.
import shading { Vec2 }
import ./fairness { one_tick_on }
import ./film { Film }
import ./gaps { Trace }
import ./grid { spot_count, spot_under }
import ./guesses { Guesses }
import ./heat { Heat }
import ./lamp
import ./laws { conducts_and_loses, only_front_gains }
import ./pins { Pins }
import ./puzzle { Puzzle }
import ./rooms { Room }
import ./things { Depth, Kind, Thing, wall_with }
import ./wall { Surface, Wall, ticks_per_second }

part game_proofs

// The probe is an empty hand. It does nothing to the wall, so that a finger can just point.
pub type Tool = lamp | probe | marker(Kind) | plaster_pin | spot_pin | drill

// How the hand lamp has moved since the last tick.
pub data Stroke { from: Vec2, to: Vec2 }

// A stroke that's let go before it has been shone is `ended`, and waits for the next tick.
pub type Lamp =
  | off
  | held(stroke: Stroke, is_shone: Bool, ended: List<Stroke>)
  | lifted(ended: List<Stroke>)
  | sweeping(tick: Int)
  | demonstrating(tick: Int)

// Where the hand lamp is, if it's lit.
pub fn Lamp.place(self) -> Vec2? {
  match self {
    :held(stroke, _, _) => stroke.to
    :lifted(ended) => ended.last()?.to
    :demonstrating(tick) => lamp.demonstration_place(tick)
    else => none
  }
}

// The puzzle and the wall are private, so that the page can't give away what's hidden.
pub type Game {
  puzzle: Puzzle,
  wall: Wall,
  pub readonly guesses: Guesses,
  pub readonly pins: Pins = Pins(),
  pub readonly film: Film = Film(),
  pub readonly lamp: Lamp = :off,
  pub readonly tool: Tool = :lamp,
  pub readonly is_cooling: Bool = false,
}
  // The wall that's played is the one that was checked, and the marks are those of its room.
  claim @wall.materials == wall_with(@puzzle.things).materials and @guesses.room == @puzzle.room
  claim every method { identical(@puzzle, old @puzzle) }
  // Only time changes it.
  claim every pub method except [tick] { identical(@wall, old @wall) }

  // The hole ends the game: there's no second one, no late mark and no more heat.
  claim if @guesses.hole is not none { @lamp is :off }
  claim every pub method {
    if old @guesses.hole is not none { identical(self, old self) }
  }

  // The pins stay where they're put, even through a new film.
  claim every pub method except [toggle_plaster_pin, toggle_spot_pin] {
    identical(@pins, old @pins)
  }

  // The lamp's sweep is only even if it runs once from end to end, so only the drill disturbs one.
  claim every pub method except [tick] {
    if old @lamp is :sweeping(_) and @guesses.hole is none { identical(@lamp, old @lamp) }
  }
  // A wall that has been warmed is never taken for a new one, so its demonstration can't come back.
  claim every pub method {
    if (old self).has_been_warmed() {
      @has_been_warmed() and (@lamp is not :demonstrating(_) or old @lamp is :demonstrating(_))
    }
  }

  // The film is only changed by time, except that cooling or the drill stops it.
  claim every pub method except [tick, start_cooling, drill] { identical(@film, old @film) }
  // Nothing but a sweep, or heat that reaches the wall, begins, lengthens or replaces it.
  claim every pub method {
    old @lamp is :sweeping(_)
      or @wall.supplied > old @wall.supplied
      or @film.only_runs_out(old @film)
  }
  // It's safe from the moment that it stops, until the player chooses the lamp or a sweep.
  claim every pub method except [drill] {
    if @film.has_stopped() and not old @film.has_stopped() { @keeps_its_film() }
  }
  claim every pub method except [pick_up, start_sweep] {
    if (old self).keeps_its_film() { @keeps_its_film() and identical(@film, old @film) }
  }
  // It doesn't run once there's a hole or during a cooling, and a cooling leaves it just as it is.
  claim if @is_cooling or @guesses.hole is not none { not @film.is_running() }
  claim every pub method {
    if old @is_cooling { identical(@film, old @film) }
  }

  // A cooling is only begun by the player, and nothing ends it but a cold wall or the drill.
  claim every pub method except [start_cooling] {
    if @is_cooling { old @is_cooling }
  }
  claim every pub method {
    if old @is_cooling and not @is_cooling {
      @is_drilled() or (@wall.is_cold_throughout() and @lamp is :off)
    }
  }
  // While it lasts the lamp is away, and none is lit but a sweep that was under way.
  claim if @is_cooling {
    @tool != :lamp and @lamp is :off | :sweeping(_) and @has_been_warmed() and not @is_drilled()
  }
  claim every pub method {
    if old @is_cooling and old @lamp is :off { @lamp is :off }
  }

spec fn Game.keeps_its_film(self) -> Bool {
  @film.has_stopped() and (@lamp is :off or @is_cooling) and @tool != :lamp
}

pub fn Game.new(take puzzle: Puzzle) -> Game {
  claim identical(result.puzzle, puzzle) and result.wall == wall_with(puzzle.things)
  claim result.film.shots.is_empty() and result.pins.is_empty() and result.guesses.stop is none
  claim not result.is_cooling

  Game { wall: wall_with(puzzle.things), guesses: Guesses(puzzle.room), puzzle }
}

pub fn Game.room(self) -> Room { @puzzle.room }

// What's in the wall, which nobody is told until it has been drilled.
pub fn Game.revealed(self) -> List<Thing> {
  claim if @guesses.hole is none { result.is_empty() } else { identical(result, @puzzle.things) }

  if @is_drilled() { @puzzle.things } else { [] }
}

pub fn Game.surface(self) -> Surface {
  claim every spot in 0..spot_count {
    result[spot] == @wall.heat[spot] / @wall.materials[spot].capacity
  }

  @wall.surface()
}

pub fn Game.traces(self) -> List<Trace> {
  claim result.size == @pins.lettered.size
  claim every pin in @pins.lettered {
    any trace in result { trace.letter == pin.letter }
  }

  claim every trace in result { trace.is_true_of(@pins, @film) }

  // No pin gives a time, or a curve to read one from, unless the film still has its first shot.
  claim every trace in result {
    if trace.finding is :widest(_, _) or not trace.gaps.is_empty() { @film.readings(0) is not none }
  }

  gaps.traces(@pins, @film)
}

pub fn Game.has_been_warmed(self) -> Bool { @wall.supplied > 0 }

pub fn Game.pick_up(edit self, tool: Tool) {
  claim @is_drilled() or @tool == if @is_cooling and tool == :lamp { old @tool } else { tool }
  claim if (old self).keeps_its_film() and tool != :lamp { @keeps_its_film() }

  if @is_drilled() or (@is_cooling and tool == :lamp) { return }
  @put_lamp_down()
  @tool = tool
}

pub fn Game.put_lamp_away(edit self) {
  if @tool == :lamp { @pick_up(:probe) }
}

pub fn Game.hold_lamp(edit self, at: Vec2) {
  if @tool != :lamp or @is_drilled() or @lamp is :sweeping(_) { return }
  (from, waiting) = match @lamp {
    :held(stroke, _, ended) => (stroke.from, ended)
    :lifted(ended) => (at, ended)
    else => (at, List<Stroke>())
  }

  @lamp = :held(Stroke { from, to: at }, is_shone: false, ended: waiting)
}

pub fn Game.put_lamp_down(edit self) {
  if @lamp is :held(stroke, is_shone, ended) {
    @lamp = if is_shone { :off } else { :lifted(ended + [stroke]) }
  }
}

pub fn Game.start_sweep(edit self) {
  claim @is_drilled() or @is_cooling or old @lamp is :sweeping(_) or @lamp is :sweeping(0)

  if @is_drilled() or @is_cooling or @lamp is :sweeping(_) { return }
  @lamp = :sweeping(0)
}

pub fn Game.can_be_cooled(self) -> Bool {
  @has_been_warmed() and not @is_cooling and not @is_drilled()
}

pub fn Game.start_cooling(edit self) {
  claim @is_cooling == (@wall.supplied > 0 and @guesses.hole is none)
  claim if not @is_cooling or old @is_cooling { identical(self, old self) }
  claim if @is_cooling { @lamp is :off or old @lamp is :sweeping(_) }
  claim @tool == if @is_cooling and old @tool == :lamp { Tool.probe } else { old @tool }

  // It costs the player nothing that they've marked, pinned or filmed.
  claim identical(@guesses, old @guesses) and identical(@pins, old @pins)
  claim identical(@film.shots, old @film.shots) and @film.first == old @film.first

  if not @can_be_cooled() { return }
  @film.stop()
  @protect_film()
  @is_cooling = true
}

// This does nothing once the player has made a start of their own.
pub fn Game.demonstrate(edit self) {
  if @has_been_warmed() or @film.has_stopped() or @is_drilled() { return }
  if @lamp == :off { @lamp = :demonstrating(0) }
}

pub fn Game.toggle_mark(edit self, kind: Kind, at: Vec2) { @guesses.toggle_mark(kind, at) }

pub fn Game.toggle_plaster_pin(edit self, at: Vec2) {
  claim identical(self, Game { ..old self, pins: @pins })

  if not @is_drilled() { @pins.toggle_plaster(at) }
}

pub fn Game.toggle_spot_pin(edit self, at: Vec2) {
  claim identical(self, Game { ..old self, pins: @pins })

  if not @is_drilled() { @pins.toggle_lettered(at) }
}

pub fn Game.call(edit self, index: Int, call: Depth?) { @guesses.call(index, call) }

pub fn Game.set_stop(edit self, stop: Depth?) { @guesses.set_stop(stop) }

pub fn Game.drill(edit self, at: Vec2) {
  claim if old @guesses.hole is none and spot_under(at) is not none {
    identical(@guesses.hole, some(at))
  }

  // A hole stops the film wherever it has got to, and changes no shot.
  claim identical(@film.shots, old @film.shots) and @film.first == old @film.first
  claim if @guesses.hole is none { identical(self, old self) }

  @guesses.drill(at)
  if @guesses.hole is none { return }
  (@lamp, @is_cooling) = (:off, false)
  @film.stop()
}

pub fn Game.is_drilled(self) -> Bool { @guesses.hole is not none }

// The camera has nothing left to show, though there may still be heat inside the wall.
pub fn Game.has_faded(self) -> Bool {
  @has_been_warmed() and not @film.is_running() and @wall.is_cold_on_its_face()
}

// Drilling ends the survey, and the wall's heat stays as it was then.
pub fn Game.tick(edit self) {
  claim identical(@guesses, old @guesses)

  // Whatever the player does, a lamp only adds heat to the front, and the laws do the rest.
  claim @is_drilled() or any warmed: List<Heat> {
    only_front_gains(old @wall.heat, warmed)
      and conducts_and_loses(@wall.materials, warmed, @wall.heat)
  }

  claim if old @lamp is :off { @lamp is :off and @wall.supplied == old @wall.supplied }

  // With no lamp, every spot of a cold wall stays under a quarter of a degree above the room.
  claim if old @lamp is :off and old @wall.is_cold_throughout() {
    @wall.is_cold_throughout() and every spot in 0..spot_count { @surface()[spot] < 250 }
  }

  // Cooling goes on no longer than it has to.
  claim if old @lamp is :off and @wall.is_cold_throughout() { not @is_cooling }

  // Nothing gets onto the film but this wall's own face.
  claim @film.only_adds(old @film, @wall.surface())

  // The player's sweep is the standard one, which the wall was checked with.
  claim if old @lamp is :sweeping(tick) and tick < 2 * ticks_per_second {
    @wall == one_tick_on(old @wall, tick)
      and @lamp == if tick + 1 < 2 * ticks_per_second { Lamp.sweeping(tick + 1) } else { Lamp.off }
  }

  if @is_drilled() { return }
  if @is_cooling { @tick_cooling() } else { @tick_filming() }
}

// A sweep that was under way is shone to its end first, unfilmed.
fn Game.tick_cooling(edit self) {
  proved require @is_cooling

  if @lamp == :off {
    @wall.tick_cooling()
    @is_cooling = not @wall.is_cold_throughout()
  } else {
    @shine()
    @wall.tick()
  }
}

fn Game.tick_filming(edit self) {
  proved require not @is_cooling and not @is_drilled()

  (is_sweeping, supplied, was_filming) = (@lamp is :sweeping(_), @wall.supplied, @film.is_running())
  @shine()
  @wall.tick()

  // A sweep starts and ends out of the wall's reach, and is filmed from end to end all the same.
  @film.record(@wall, is_sweeping or @wall.supplied > supplied)
  if was_filming and @film.has_stopped() { @protect_film() }
}

// As a film stops, the lamp goes out and is put away, so that a stray press can't begin a new one.
// Only the drill may stop a sweep.
fn Game.protect_film(edit self) {
  @put_lamp_away()
  if @lamp is not :sweeping(_) { @lamp = :off }
}

fn Game.shine(edit self) {
  claim only_front_gains(old @wall.heat, @wall.heat)

  match @lamp {
    :off => {}
    :held(stroke, _, ended) => {
      shine_each(edit @wall, ended + [stroke])
      @lamp = :held(Stroke { from: stroke.to, to: stroke.to }, is_shone: true, ended: [])
    }
    :lifted(ended) => {
      shine_each(edit @wall, ended)
      @lamp = :off
    }
    :demonstrating(tick) => {
      lamp.shine(edit @wall, lamp.demonstration_place(tick), lamp.demonstration_place(tick + 1))
      @lamp = if tick + 1 < lamp.demonstration_ticks { :demonstrating(tick + 1) } else { :off }
    }
    :sweeping(tick) => {
      lamp.sweep(edit @wall, tick)
      @lamp = if tick + 1 < lamp.sweep_ticks { :sweeping(tick + 1) } else { :off }
    }
  }
}

fn shine_each(edit wall: Wall, strokes: [Stroke]) {
  claim wall.materials == old wall.materials and only_front_gains(old wall.heat, wall.heat)

  for stroke in strokes { lamp.shine(edit wall, stroke.from, stroke.to) }
}
