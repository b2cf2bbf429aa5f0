import shading { vec2 }
import ./grid { spot_at }

// The pins, oldest first, after clicks along the top row.
fn after_clicks(columns: [F32]) -> Text {
  var pins = Pins()
  for x in columns { pins.toggle_lettered(vec2(x, 0.5)) }
  pins.lettered.map(pin => "{pin.letter.label}{pin.spot}").join(" ")
}

test after_clicks {
  [10.9, 20, 30]           => "A10 B20 C30"
  [10, 20, 30, 40]         => "B20 C30 A40"
  [10, 20, 30, 40, 50]     => "C30 A40 B50"
  [10, 20, 30, 22]         => "A10 C30"
  [10, 20, 30, 10, 40]     => "B20 C30 A40"
  [10, 20, 30, 20, 40, 50] => "C30 B40 A50"
  [10, 13]                 => "A10 B13"
  [0, -1, 96]              => "A0"
}

test "the plaster pin is moved or taken away, and leaves the others alone" {
  var pins = Pins()
  pins.toggle_lettered(vec2(20, 30))
  for at in [vec2(70, 9), vec2(20.5, 30.5), vec2(20, 61)] { pins.toggle_plaster(at) }
  expect pins.plaster == spot_at(20, 30)
  pins.toggle_plaster(vec2(22, 30))
  expect pins.plaster is none and pins.lettered.size == 1
}
