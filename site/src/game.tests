import random
import shading { vec2 }
import ./bench { finish_cooling, run, run_from_sweep }
import ./grid { Spot, center_of, spot_at }
import ./heat { degree }
import ./places { hallway }

fn new_game() -> Game { Game(Puzzle(1, :hallway)) }

test "the lamp warms all of its stroke, until it's put down" {
  var game = new_game()
  game.hold_lamp(vec2(10, 30))
  game.hold_lamp(vec2(80, 30))
  game.tick()
  expect game.wall.surface()[spot_at(45, 30)] > 0
  supplied = game.wall.supplied
  game.put_lamp_down()
  run(edit game, 5)
  expect game.wall.supplied == supplied
}

test "a flick or a tap warms the wall and is filmed, even if it's over before the next tick" {
  var game = new_game()
  game.hold_lamp(each(vec2(10, 30), vec2(80, 30)))
  game.hold_lamp(vec2(80, 30))
  game.put_lamp_down()
  game.tick()
  expect game.surface()[spot_at(80, 30)] > 0
  expect game.film.shots.size == 1 and game.lamp == :off
}

// The strokes are drawn in a loop so that they can share one puzzle, which is slow to check.
test "a stroke is shone to its end and no longer, wherever the ticks fall" {
  set_time_limit(120s)
  cold = new_game()
  var rng = random.new(1)
  for _ in 0..200 {
    var game = copy cold, end: Spot = 0, was_shone = false
    for _ in 0..rng.between(1, 6) {
      (end, was_shone) = (rng.below(spot_count), rng.chance(0.5))
      game.hold_lamp(center_of(end))
      if was_shone { game.tick() }
    }

    supplied = game.wall.supplied
    game.put_lamp_down()
    game.tick()
    expect game.surface()[end] > degree / 4
    expect (game.wall.supplied == supplied) == was_shone
    expect game.lamp == :off and game.film.is_running()
  }
}

test "however many strokes fall within a tick, each is shone just as it would be alone" {
  set_time_limit(120s)
  cold = new_game()
  var rng = random.new(2)
  for _ in 0..40 {
    var game = copy cold, wall = copy cold.wall
    for _ in 0..3 {
      for _ in 0..rng.below(5) {
        from = center_of(rng.below(spot_count))
        to = if rng.chance(0.5) { from } else { center_of(rng.below(spot_count)) }
        game.hold_lamp(from)
        game.hold_lamp(to)
        game.put_lamp_down()
        lamp.shine(edit wall, from, to)
      }

      // The last stroke may still be going when the tick comes.
      if rng.chance(0.5) {
        at = center_of(rng.below(spot_count))
        game.hold_lamp(at)
        lamp.shine(edit wall, at, at)
      }

      // Putting the lamp away doesn't undo what it has done.
      if rng.chance(0.25) { game.put_lamp_away() }
      game.tick()
      wall.tick()
      expect game.wall.supplied == wall.supplied and game.wall == wall
      game.pick_up(:lamp)
    }
  }
}

test "whatever the lamp does out of the wall's reach, the film is as it would be without it" {
  set_time_limit(4m)
  var plain = new_game(), rng = random.new(3)
  var stray = copy plain
  for tick in 0..36 * ticks_per_second {
    if tick == 30 {
      plain.start_sweep()
      stray.start_sweep()
    }

    if rng.chance(0.1) { stray.pick_up(:lamp) }
    if rng.chance(0.5) { stray.hold_lamp(vec2(F32(rng.between(-6, 102)), 77.5)) }
    if rng.chance(0.2) { stray.put_lamp_down() }
    plain.tick()
    stray.tick()
    expect stray.film.last() == plain.film.last()
      and stray.film.is_running() == plain.film.is_running()
  }

  expect stray.film == plain.film and plain.film.has_stopped()
}

test "the player's sweep is the standard one that the wall was checked with" {
  var game = new_game(), wall = wall_with(game.puzzle.things)
  game.start_sweep()
  game.put_lamp_down()
  run(edit game, lamp.sweep_ticks)
  run_from_sweep(edit wall, lamp.sweep_ticks)
  expect game.wall == wall and game.lamp == :off
}

test "a sweep stays even if it's asked for again, or the wall is clicked, as it goes" {
  var even = new_game(), disturbed = new_game()
  even.start_sweep()
  run(edit even, 90)

  disturbed.start_sweep()
  run(edit disturbed, 20)
  if each(true, false) { disturbed.start_sweep() } else { disturbed.hold_lamp(vec2(80, 30)) }
  disturbed.put_lamp_down()
  run(edit disturbed, 70)
  expect disturbed.wall.supplied == even.wall.supplied
  expect disturbed.wall == even.wall
}

test "drilling puts the lamp out and stops the film, for good" {
  var game = new_game()
  game.start_sweep()
  run(edit game, 20)
  game.drill(vec2(5, 5))
  drilled = copy game
  game.hold_lamp(vec2(9, 9))
  game.start_sweep()
  run(edit game, 5)
  expect game == drilled and game.lamp == :off
  expect game.film.has_stopped() and game.film.shots.size == 7
}

test "pins change no heat, film or score, outlast a new film, and are fixed by the drill" {
  set_time_limit(120s)
  var plain = new_game()
  var pinned = copy plain
  for second in 0..36 {
    pinned.pick_up(:spot_pin)
    pinned.toggle_spot_pin(center_of(second * 131))
    if second == 0 { pinned.toggle_plaster_pin(hallway.plaster) }
    if second is 1 | 35 {
      plain.start_sweep()
      pinned.start_sweep()
    }

    run(edit plain, ticks_per_second)
    run(edit pinned, ticks_per_second)
    expect pinned.wall == plain.wall and pinned.film == plain.film
  }

  expect pinned.film.shots.size == 10
  pins = copy pinned.pins
  expect pins.plaster == spot_at(20, 30) and pins.lettered.size == 3
  pinned.drill(hallway.phone)
  pinned.toggle_spot_pin(vec2(5, 5))
  pinned.toggle_plaster_pin(vec2(5, 5))
  expect pinned.pins == pins and pinned.guesses.score(pinned.revealed()) == 100
}

// One number for every unit of heat in the wall, and every reading on the film.
fn fingerprint(game: Game) -> Int {
  var mixed = game.film.first
  for units in game.wall.heat { mixed = (mixed * 31 + units) % 1_000_000_007 }
  for shot in game.film.shots {
    for warmth in shot.surface.value { mixed = (mixed * 31 + warmth) % 1_000_000_007 }
  }

  mixed
}

// The numbers were written down before a wall could be cooled.
test "a wall that's never cooled has the heat and the film that it always had" {
  set_time_limit(120s)
  var game = new_game(), found = List<Int>()
  for second in 0..60 {
    match second {
      0 => game.demonstrate()
      8 | 55 => game.start_sweep()
      18 => game.hold_lamp(vec2(70, 30))
      19 => game.put_lamp_down()
      else => {}
    }

    run(edit game, ticks_per_second)
    if second is 6 | 17 | 54 | 59 { found.push(fingerprint(game)) }
  }

  expect found == [513_412_249, 817_622_588, 183_321_089, 764_401_877]
}

test "a cooled wall is soon cold and stays so, and keeps its film until it's next warmed" {
  set_time_limit(120s)
  var game = new_game()
  match each("sweep", "held lamp", "flick", "demonstration") {
    "sweep" => game.start_sweep()
    "held lamp" => game.hold_lamp(hallway.pipe)
    "flick" => {
      game.hold_lamp(hallway.pipe)
      run(edit game, 30)
      game.hold_lamp(vec2(80, 30))
      game.put_lamp_down()
    }
    else => game.demonstrate()
  }

  if game.lamp is not :lifted(_) { run(edit game, 90) }
  (shots, supplied) = (copy game.film.shots, game.wall.supplied)
  game.start_cooling()
  expect game.lamp == :off and game.tool == :probe and game.film.has_stopped()
  expect 0 < finish_cooling(edit game) <= 3 * ticks_per_second
  for _ in 0..10 * ticks_per_second {
    expect game.surface().all(warmth => warmth < 250)
    game.demonstrate()
    game.hold_lamp(hallway.pipe)
    game.tick()
  }

  expect game.film.shots == shots and game.wall.supplied == supplied
  game.pick_up(:lamp)
  game.hold_lamp(hallway.pipe)
  game.tick()
  expect game.film.shots.size == 1 and game.film.is_running()
}

test "there's no lamp or sweep while the wall cools, and no cooling before warmth or after a hole" {
  var game = new_game()
  untouched = copy game
  game.start_cooling()
  expect game == untouched

  game.start_sweep()
  run(edit game, 70)
  game.pick_up(:marker(:pipe))
  game.start_cooling()
  run(edit game, 5)
  cooling = copy game
  game.pick_up(:lamp)
  game.start_sweep()
  game.start_cooling()
  expect game == cooling and game.is_cooling and game.tool == :marker(:pipe)

  game.drill(vec2(5, 5))
  drilled = copy game
  game.start_cooling()
  run(edit game, 5)
  expect game == drilled and not game.is_cooling and game.wall == cooling.wall
}

test "a sweep that's under way is shone to its end but not filmed, and then the wall is cooled" {
  set_time_limit(120s)
  var plain = new_game()
  plain.start_sweep()
  done = each(5, 30, 59)
  run(edit plain, done)
  var cooled = copy plain
  cooled.start_cooling()
  expect cooled.is_cooling and cooled.tool == :probe and cooled.film.has_stopped()

  shots = copy plain.film.shots
  run(edit plain, 60 - done)
  run(edit cooled, 60 - done)
  expect cooled.wall == plain.wall and cooled.film.has_stopped()
  expect finish_cooling(edit cooled) <= 3 * ticks_per_second
  expect cooled.film.shots == shots and cooled.wall.is_cold_throughout()
}

test "a full film loses no shot to a sweep that's finishing after Cool the wall" {
  set_time_limit(120s)
  var game = new_game()
  for ticks in [20 * ticks_per_second, 25 * ticks_per_second, 6] {
    game.start_sweep()
    run(edit game, ticks)
  }

  game.start_cooling()
  film = copy game.film
  expect (film.first, film.last()) == (2, 451)
  expect finish_cooling(edit game) <= 10 * ticks_per_second
  expect game.film.first == 2 and game.film == film
}
