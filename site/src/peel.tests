import ./grid { Spot, center_of }

test "nothing falls during the drilling, and it has all fallen when the peel is over" (
  hole: Spot,
  spot: Spot,
) {
  var peel = Peel { hole: center_of(hole), seconds: drilling_seconds - 0.01 }, gone: F32 = 0
  expect peel.layers_gone(center_of(spot)) == 0 and peel.loose_flakes().is_empty()
  while not peel.is_over() {
    peel.seconds += 0.05
    expect peel.layers_gone(center_of(spot)) >= gone
    gone = peel.layers_gone(center_of(spot))
  }

  expect gone == F32(plaster_layers) and peel.seconds < 9
}

test "plaster is missing from the wall just when its flake is loose" (spot: Spot, fortieths: u8) {
  peel = Peel { hole: vec2(30, 20), seconds: F32(fortieths) / 40 }
  for layer in 0..plaster_layers {
    (flake, _) = flake_at(center_of(spot), F32(layer))
    expect (flake.center() - center_of(spot)).length() < flake_reach
    expect peel.loose_flakes().has(flake) == (peel.layers_gone(center_of(spot)) > F32(layer))
  }
}
