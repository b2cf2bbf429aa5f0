import shading { Vec2, vec2 }
import ./bench { finish_cooling, is_about, run, run_from_sweep, tick_from_sweep, upright_pipe }
import ./film { Film }
import ./game { Game }
import ./grid { spot_at, spot_count }
import ./heat { Warmth }
import ./places { attic, far_corner, floorboards, hallway }
import ./puzzle { Puzzle }
import ./rooms { Room }
import ./things { Kind, Thing, depths, wall_with }

// A film in which spot 0 is the plaster and spot 1 is pinned. Both read 5 °C above the room, except
// in the shots that are listed.
fn words_for(size: Size, plaster: [(Int, Int)], spot: [(Int, Int)], is_filming: Bool) -> Text {
  shots = List.filled_by(size, number => {
    var surface: List<Warmth> = List.filled(spot_count, 0)
    surface[0] = plaster.first_where(change => change.0 == number)?.1 else 5000
    surface[1] = spot.first_where(change => change.0 == number)?.1 else 5000
    Shot { surface: Frozen.of(surface), average: 0 }
  })

  finding_in(gaps_between(shots, 1, 0), is_filming).words()
}

fn running_finding(plaster: [(Int, Int)], spot: [(Int, Int)]) -> Text {
  words_for(30, plaster, spot, true)
}

test running_finding {
  [], []                             => "no clear gap so far"
  [], [(25, 4501)]                   => "no clear gap so far"
  [], [(25, 4500)]                   => "0.5 °C cooler at 2.5 s so far"
  [], [(19, 0), (20, 4000)]          => "1.0 °C cooler at 2.0 s so far"
  [], [(22, 3990), (29, 3989)]       => "1.0 °C cooler at 2.9 s so far"
  [(22, 4000)], [(24, 4000)]         => "1.0 °C warmer at 2.2 s so far"
  [(1, 9000)], [(4, 9000), (6, 9000), (27, 3000)] => "2.0 °C cooler at 2.3 s so far"
  [(9, 9000), (29, 4000)], [(21, 0)] => "1.0 °C warmer at 2.0 s so far"
  [(10, 9000)], []                   => "not enough film"
  [], [(10, 9000)]                   => "not enough film"
}

fn stopped_finding(size: Size, plaster: [(Int, Int)], spot: [(Int, Int)]) -> Text {
  words_for(size, plaster, spot, false)
}

test stopped_finding {
  100, [], []                      => "not enough film"
  101, [], []                      => "no clear gap"
  101, [(1, 9000)], []             => "not enough film"
  30, [], [(29, 4501)]             => "not enough film"
  30, [], [(29, 4500)]             => "0.5 °C cooler at 2.9 s or later"
  30, [], [(22, 4000), (29, 4001)] => "1.0 °C cooler at 2.2 s"
  30, [], [(22, 4000), (29, 4000)] => "1.0 °C cooler at 2.2 s or later"
  30, [(29, 4000)], [(22, 4000)]   => "1.0 °C cooler at 2.2 s or later"
  320, [], [(319, 4000)]           => "1.0 °C cooler at 31.9 s or later"
}

fn pinned(room: Room, plaster: Vec2, spots: [Vec2]) -> Game {
  var game = Game(Puzzle(1, room))
  game.toggle_plaster_pin(plaster)
  for at in spots { game.toggle_spot_pin(at) }
  game
}

fn pinned_attic() -> Game {
  pinned(:attic, attic.plaster, [attic.deep_hollow, attic.phone, attic.deep_cover])
}

const attic_readings: List<Text> = [
  "1.5 °C warmer at 9.6 s",
  "1.0 °C cooler at 10.1 s",
  "2.2 °C cooler at 6.3 s",
]

fn sweep_and_wait(edit game: Game, seconds: Int) {
  game.start_sweep()
  run(edit game, seconds * 30)
}

fn click_with_lamp(edit game: Game, at: Vec2) {
  game.pick_up(:lamp)
  game.hold_lamp(at)
  game.put_lamp_down()
}

fn readings(game: Game) -> List<Text> { game.traces().map(trace => trace.finding.words()) }

fn expect_about(game: Game, wanted: [Text]) {
  found = readings(game)
  expect found.size == wanted.size
  for index, reading in found { expect is_about(reading, wanted[index]) }
}

test "the swept hallway's pins read its pipe, its hollow, its phone and bare plaster" {
  set_time_limit(120s)
  var game = pinned(:hallway, hallway.plaster, [hallway.pipe, hallway.hollow, hallway.phone])
  sweep_and_wait(edit game, 35)
  (hollow, phone) = ("17.4 °C warmer at 2.0 s", "4.4 °C cooler at 3.2 s")
  expect readings(game) == ["4.3 °C cooler at 3.2 s", hollow, phone]
  game.toggle_spot_pin(hallway.low_plaster)
  expect readings(game) == ["no clear gap", hollow, phone]
}

test "the swept attic's pins read as deep as the peel shows" {
  set_time_limit(120s)
  places = [attic.deep_hollow, attic.phone, attic.deep_cover]
  var game = pinned(:attic, attic.plaster, places)
  sweep_and_wait(edit game, 35)
  game.drill(vec2(5, 5))
  expect readings(game)
    == ["1.5 °C warmer at 9.6 s", "1.0 °C cooler at 10.1 s", "2.2 °C cooler at 6.3 s"]
  found =
    places.map(at => game.revealed().first_where(thing => thing.distance(at) < 0)?.depth else 0)
  expect found == [4, 4, 3]
}

// A cold wall may still hold a little heat, and holds the most on the tick that its cooling ends.
test "the attic's pins read about as on a new wall, after two sweeps and a cooling" {
  set_time_limit(120s)
  var game = pinned_attic()
  for _ in 0..2 { sweep_and_wait(edit game, 8) }
  game.start_cooling()
  if each(true, false) { run(edit game, 10 * 30) } else { _ = finish_cooling(edit game) }
  sweep_and_wait(edit game, 35)
  expect_about(game, attic_readings)
}

test "a reading is only so far until the film stops, or the drill stops it" {
  set_time_limit(120s)
  var game = pinned(:hallway, hallway.plaster, [hallway.pipe, hallway.low_plaster])
  expect readings(game) == ["not enough film", "not enough film"]
  sweep_and_wait(edit game, 10)
  expect readings(game) == ["4.3 °C cooler at 3.2 s so far", "no clear gap so far"]
  game.drill(vec2(5, 5))
  expect readings(game) == ["4.3 °C cooler at 3.2 s", "not enough film"]
}

test "a click on the floor leaves the attic's film alone, and a drag up from there begins a new one" {
  set_time_limit(4m)
  var game = pinned_attic()
  sweep_and_wait(edit game, 25)
  for seconds in [35, 1] {
    click_with_lamp(edit game, floorboards)
    run(edit game, seconds * 30)
    expect (game.film.first, game.film.last()) == (0, 319) and readings(game) == attic_readings
  }

  game.hold_lamp(floorboards)
  run(edit game, 30)
  game.hold_lamp(vec2(20, 50))
  game.tick()
  expect game.film.shots.size == 1 and game.film.is_running()
}

test "once a click on the wall has overfilled the attic's film, no pin reads it until a new one" {
  set_time_limit(4m)
  var game = pinned_attic()
  sweep_and_wait(edit game, 25)
  click_with_lamp(edit game, far_corner)
  run(edit game, 15 * 30)
  expect readings(game) == attic_readings.map(words => "{words} so far")
  for _ in 0..2 {
    run(edit game, 10 * 30)
    expect readings(game) == List.filled(3, Text("film has lost its start"))
    expect game.traces().all(trace => trace.gaps.is_empty())
  }

  game.toggle_plaster_pin(attic.plaster)
  expect readings(game) == List.filled(3, Text("needs the plaster pin"))
  game.toggle_plaster_pin(attic.plaster)

  game.start_cooling()
  _ = finish_cooling(edit game)
  sweep_and_wait(edit game, 35)
  expect_about(game, attic_readings)
}

fn stopped(game: Game, how: Str) -> Game {
  var later = copy game
  if how == "drill" { later.drill(vec2(5, 5)) } else { later.start_cooling() }
  later
}

test "a film of the attic that's stopped early says or later, or that there isn't enough" {
  set_time_limit(4m)
  how = each("cool", "drill")
  var game = pinned_attic()
  game.start_sweep()
  run(edit game, 135)
  expect_about(stopped(game, how), [
    "not enough film",
    "not enough film",
    "0.8 °C cooler at 2.5 s or later",
  ])

  run(edit game, 8 * 30 - 135)
  expect_about(stopped(game, how), [
    "1.2 °C warmer at 6.0 s or later",
    "0.7 °C cooler at 6.0 s or later",
    "2.2 °C cooler at 6.0 s or later",
  ])

  run(edit game, 7 * 30)
  expect readings(stopped(game, how)) == attic_readings
}

test "sound plaster only has no clear gap for good once its gaps reach ten seconds" {
  set_time_limit(4m)
  var game = pinned(:hallway, hallway.plaster, [hallway.pipe, hallway.hollow, hallway.left_plaster])
  sweep_and_wait(edit game, 10)
  expect readings(game)[2] == "no clear gap so far"
  expect readings(stopped(game, "cool"))
    == ["4.3 °C cooler at 3.2 s", "17.4 °C warmer at 2.0 s", "not enough film"]
  run(edit game, 5 * 30)
  expect readings(stopped(game, "cool"))[2] == "no clear gap"
}

// What a player would make of a reading, going by the guide. Sound plaster has none.
fn depth_in(reading: Str) -> Int? {
  [_, "°C", _, "at", time, ..] = reading.words().list() else return none
  seconds = try time.to_float()
  1 + [2.5, 5.0, 8.0].count(limit => seconds >= limit)
}

test "wherever a film is stopped, each pin gives the whole film's depth or warns that it may not" {
  set_time_limit(8m)
  var game = if each(true, false) {
    pinned_attic()
  } else {
    pinned(:hallway, hallway.plaster, [hallway.pipe, hallway.hollow, hallway.left_plaster])
  }

  var cut_short = List<List<Text>>()
  game.start_sweep()
  for shot in 0..320 {
    run(edit game, 3)
    cut_short.push(readings(stopped(game, if shot % 2 == 0 { "drill" } else { "cool" })))
  }

  whole = readings(game).map(reading => depth_in(reading))
  for early in cut_short {
    for pin, reading in early {
      if reading.ends_with(" or later") {
        expect depth_in(reading) is some(least) and whole[pin] is some(depth) and least <= depth
      } else {
        expect reading == "not enough film" or depth_in(reading) == whole[pin]
      }
    }
  }
}

// This checks that the guide under the chart suits the heat, with its own copy of the guide's
// times. The thing is on the right, and the sweep reaches it about a second after the plaster.
test "the guide gives the depth of a thing that's alone in a wall" {
  set_time_limit(8m)
  (kind, depth) = (Kind.all[each(0..4)], depths[each(0..4)])
  thing = if kind == :pipe {
    upright_pipe(depth, 70)
  } else {
    Thing.centered(kind, depth, vec2(70, 27))
  }

  var wall = wall_with([thing]), film = Film()

  // The wall is new, or has been swept and then cooled for no longer than it takes.
  if each(false, true) {
    run_from_sweep(edit wall, 10 * 30)
    while not wall.is_cold_throughout() { wall.tick_cooling() }
  }

  for tick in 0..33 * 30 {
    tick_from_sweep(edit wall, tick)
    film.record(wall, tick < 60)
  }

  :widest(gap, :settled) = finding_in(
    gaps_between(film.shots, spot_at(70, 27), spot_at(20, 30)),
    false,
  ) else panic("there's no clear gap")
  expect 1 + [25, 50, 80].count(limit => gap.delay >= limit) == depth
  expect (gap.warmth > 0) == (kind == :hollow)
}
