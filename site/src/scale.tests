// Spot 0 is 5 degrees above the room, spot 1 is 15, spot 2 is 7.2, and the rest are 7.
fn sample() -> Surface {
  List.filled_by(spot_count, spot => [5000, 15_000, 7200].get(spot) else 7000)
}

test "a scale runs from the coolest spot to the warmest" {
  scale = Scale.fitting(sample())
  expect scale == Scale { low: 5000, span: 10_000 }
  expect scale.picture(sample())[..4] == [0, 1023, 225, 204]
}

test "a wall that's all one warmth is all dark" {
  even: Surface = List.filled(spot_count, each(0, lamp_warmth))
  expect Scale.fitting(even).picture(even).all(shade => shade == 0)
}

test "a close look spreads out a faint difference" {
  expect Scale.close_on(sample(), [2, 3]).picture(sample())[..4] == [0, 1023, 409, 0]
}

expect celsius(0) == "18.0 °C" and celsius(12_340) == "30.3 °C"
