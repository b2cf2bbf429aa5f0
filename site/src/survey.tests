import shading { vec2 }
import ./grid { spot_count }
import ./things { Kind }

test "a phone or a hollow shows by itself, even at the greatest depth" {
  expect every_target_shows([Thing.centered(each(Kind.phone, Kind.hollow), 4, vec2(48, 30))])
}

test "a deep phone behind a stack of pipes doesn't show" {
  pipes = [45, 48, 51].map(x => {
    Thing { ..Thing.centered(:pipe, 1, vec2(F32(x), -5)), end: vec2(F32(x), 65) }
  })

  expect every_target_shows(pipes)
  expect not every_target_shows(pipes + [Thing.centered(:phone, 4, vec2(48, 30))])
}

test "a target that's off the wall doesn't show, and a cover needn't" {
  expect not every_target_shows([Thing.centered(:hollow, 1, vec2(-30, 30))])
  expect every_target_shows([Thing.centered(:cover, 1, vec2(-30, 30))])
}

// Spot 0 sets the top of the scale, and spot 1 has the trace.
fn is_noticed(hottest: Int, trace: Int, footprint: [Spot]) -> Bool {
  without: Surface = List.filled_by(spot_count, spot => [hottest].get(spot) else 0)
  stands_out(
    footprint,
    List.filled_by(spot_count, spot => [hottest, trace].get(spot) else 0),
    without,
  )
}

test is_noticed {
  2000, 500, [1, 2]    => true
  2000, 499, [1, 2]    => false
  2000, 500, [1, 2, 3] => false
  12_000, 1000, [1]    => true
  12_000, 900, [1]     => false
}
