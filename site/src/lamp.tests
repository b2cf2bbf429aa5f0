import shading { vec2 }
import ./things

test "the hand lamp warms a round patch, most of all in the middle" {
  var wall = things.wall_with([])
  shine(edit wall, vec2(30, 20), vec2(30, 20))
  surface = wall.surface()
  expect surface[spot_at(30, 20)] > surface[spot_at(40, 20)] > 0
  expect surface[spot_at(40, 20)] == surface[spot_at(30, 30)]
  expect surface[spot_at(44, 34)] == 0
}

test "a quick stroke leaves no gaps" {
  var wall = things.wall_with([])
  shine(edit wall, vec2(5, 30), vec2(90, 30))
  expect wall.surface()[spot_at(10, 30)..spot_at(90, 30)].all(warmth => warmth > 1000)
}

test "a lamp that's far off the wall warms nothing" {
  var wall = things.wall_with([])
  at = each(vec2(-40, 30), vec2(50, 1e9))
  shine(edit wall, at, at)
  expect wall.supplied == 0
}

test "the standard sweep gives every spot the same, to within one part in a hundred" {
  var wall = things.wall_with([])
  for tick in 0..sweep_ticks { sweep(edit wall, tick) }
  surface = wall.surface()
  expect surface[0] > 30_000
  expect surface.all(warmth => (warmth - surface[0]).abs() * 100 < surface[0])
}
