import shading { vec2 }
import ./bench { upright_pipe }
import ./grid { spot_count }
import ./things { Depth, Kind }

test "a phone or a hollow shows by itself, even at the greatest depth" {
  expect every_target_shows([Thing.centered(each(Kind.phone, Kind.hollow), 4, vec2(48, 30))])
}

test "a deep phone behind a stack of pipes doesn't show" {
  pipes = [45, 48, 51].map(x => upright_pipe(1, F32(x)))
  expect every_target_shows(pipes)
  expect not every_target_shows(pipes + [Thing.centered(:phone, 4, vec2(48, 30))])
}

test "a target that's off the wall doesn't show, and a cover needn't" {
  expect not every_target_shows([
    Thing.centered(each(Kind.pipe, Kind.hollow, Kind.phone), 1, vec2(-30, 30)),
  ])
  expect every_target_shows([Thing.centered(:cover, 1, vec2(-30, 30))])
}

test "a deep pipe behind a row of covers doesn't show, wherever it comes among the things" {
  pipe = upright_pipe(4, 48)
  covers = List.filled_by(13, row => Thing.centered(:cover, 1, vec2(48, F32(row * 5))))
  others = covers + [Thing.centered(:hollow, 1, vec2(15, 30))]
  expect every_target_shows([pipe]) and every_target_shows(others)
  expect not every_target_shows(each([pipe] + others, others + [pipe]))
}

// The target is halfway down the wall, and each cover is given by its depth and its place.
fn shows_among_covers(kind: Kind, depth: Depth, x: F32, covers: [(Depth, F32, F32)]) -> Bool {
  decoys = covers.map(cover => Thing.centered(:cover, cover.0, vec2(cover.1, cover.2)))
  every_target_shows(decoys + [Thing.centered(kind, depth, vec2(x, 30))])
}

// These walls were found by a search, to lie on each side of the limits. A change to how heat moves
// may call for new ones.
test "a target has to stand out at three looks, and not just at one or two" {
  expect not shows_among_covers(:phone, 3, 69, [(1, 67, 27), (3, 65, 32)])
  expect not shows_among_covers(:phone, 2, 64, [(2, 64, 30)])
  expect shows_among_covers(:phone, 2, 69, [(2, 68, 31), (4, 66, 33)])
}

test "the third look may be at 15 seconds, and not at 15.5" {
  expect shows_among_covers(:hollow, 4, 14, [(4, 7, 23), (4, 10, 30.5), (1, 16.5, 30)])
  expect not shows_among_covers(:hollow, 4, 14, [(4, 9, 24), (4, 9.5, 30), (1, 15.5, 29.5)])
}

// Spot 0 sets the top of the scale, and spot 1 has the trace.
fn is_noticed(hottest: Int, trace: Int, footprint: [Spot]) -> Bool {
  without: Surface = List.filled_by(spot_count, spot => [hottest].get(spot) else 0)
  stands_out(
    footprint,
    List.filled_by(spot_count, spot => [hottest, trace].get(spot) else 0),
    without,
  )
}

test is_noticed {
  2000, 500, [1, 2]    => true
  2000, 499, [1, 2]    => false
  2000, 500, [1, 2, 3] => false
  12_000, 1000, [1]    => true
  12_000, 900, [1]     => false
}
