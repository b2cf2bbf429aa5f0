import shading { vec2 }
import test_tabs { css, wait }
import ./bench { is_about }
import ./player {
  brightness, clock, drill_at, hint, look, new_film_warning, open_house, pin, pin_readings,
  use_few_frames, use_usual_frames,
}

with test_tabs

// The places are worked out from README.md's words, and not from where the things are.
test "README.md's example earns 200, during the demonstration or well after it" {
  set_time_limit(16m)
  (plaster, oblong) = (vec2(96.0 / 5, 60.0 / 2), vec2(96.0 * 3 / 5, 60.0 * 3 / 4))
  tab = open_house()
  use_few_frames(tab)
  wait(each(4s, 15s))
  tab.click("Cool the wall")
  while hint(tab) == "Cooling the wall…" { wait(250ms) }
  tab.click("Even sweep")
  wait(30s)
  expect not hint(tab).ends_with(new_film_warning)
  wait(3s)
  expect hint(tab).ends_with(new_film_warning)

  tab.type("Rewind", "40")
  use_usual_frames(tab)
  wait(500ms)
  look(tab)
  expect clock(tab) == "4.0 s" and brightness(tab, oblong) < brightness(tab, plaster) - 50
  pin(tab, plaster, [oblong])
  expect is_about(pin_readings(tab)[0], "4.4 °C cooler at 3.2 s")

  tab.click("Stop: 20 mm")
  drill_at(tab, oblong)
  wait(8s)
  expect tab.texts(css(".verdict > *")) == ["You found the phone, without a scratch.", "+200"]
}
