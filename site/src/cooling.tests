// Cooling the wall, as a player meets it.
import shading { Vec2, vec2 }
import test_tabs { BrowserTab, becomes_true, css, wait }
import ./bench { is_about }
import ./places { hallway, kitchen }
import ./player {
  click_at, clock, degrees, hint, hold_at, is_chosen, last_shot, open_house, pin, pin_readings,
  probe, use_few_frames,
}

with test_tabs

const cooling = "Cooling the wall…"

fn unavailable(tab: BrowserTab) -> List<Bool> {
  ["Lamp", "Even sweep", "Cool the wall"].map(label => tab.is_disabled(label))
}

// The legend spans at least 2 °C, so its top says nothing of a cold wall. The probe does.
fn is_cold(tab: BrowserTab) -> Bool {
  tab.click("Thermal")
  traces: List<Vec2> = [hallway.pipe, hallway.hollow, hallway.phone]
  (traces + [hallway.plaster, vec2(8.5, 3.5), vec2(88.5, 14.5)]).all(at => probe(tab, at) <= 18.2)
}

fn pin_the_hallway(tab: BrowserTab) {
  pin(tab, hallway.plaster, [hallway.pipe, hallway.hollow, hallway.phone])
}

test "after the demonstration and a cooling, a sweep's pins read about as on a new wall" {
  set_time_limit(16m)
  tab = open_house()
  use_few_frames(tab)
  wait(17s)
  tab.click("Cool the wall")
  wait(10s)
  tab.click("Even sweep")
  wait(35s)
  pin_the_hallway(tab)
  found = pin_readings(tab)
  expect is_about(found[0], "4.3 °C cooler at 3.2 s")
  expect is_about(found[1], "17.4 °C warmer at 2.0 s")
  expect is_about(found[2], "4.4 °C cooler at 3.2 s")
  expect tab.attribute("Rewind", "min") == "0" and last_shot(tab) == 319
}

test "cooling stops the film, which can still be rewound and read by the pins" {
  set_time_limit(16m)
  tab = open_house()
  tab.click("Even sweep")
  use_few_frames(tab)
  wait(10s)
  pin_the_hallway(tab)
  expect pin_readings(tab)[0] == "4.3 °C cooler at 3.2 s so far" and not is_cold(tab)
  (last, so_far) = (last_shot(tab), pin_readings(tab))

  tab.click("Cool the wall")
  for pause in [0s, 10s, 30s] {
    wait(pause)
    expect pin_readings(tab) == so_far.map(words => words.replace(" so far", ""))
    expect last_shot(tab) == last and (pause == 0s or is_cold(tab))
    tab.type("Rewind", "40")
    expect tab.texts(css(".clock, .legend span")) == ["24.1 °C", "46.8 °C", "4.0 s"]
    tab.click("Go live")
  }

  expect is_chosen(tab, "Pin a spot")
}

test "cooling during a sweep stops the film at the press, and it can be rewound and replayed at once" {
  set_time_limit(16m)
  tab = open_house()
  pin_the_hallway(tab)
  tab.click("Even sweep")
  wait(15s)
  tab.click("Even sweep")
  wait(200ms)
  tab.click("Cool the wall")
  expect pin_readings(tab)[0] == "4.3 °C cooler at 3.2 s" and last_shot(tab) == 151

  // A press on the wall mustn't take the camera off the film either.
  tab.type("Rewind", "40")
  click_at(tab, vec2(48, 70))
  wait(500ms)
  expect tab.texts(css(".clock, .legend span")) == ["24.1 °C", "46.8 °C", "4.0 s"]
  tab.click("Replay")
  expect clock(tab) == "0.0 s"
  wait(1s)
  expect clock(tab) is "0.9 s" | "1.0 s"

  // The sweep has gone on, and is now on the right of the wall.
  tab.click("Go live")
  expect probe(tab, vec2(80.5, 50.5)) > 45.0
  wait(8s)
  expect hint(tab) != cooling and is_cold(tab)
  expect pin_readings(tab)[0] == "4.3 °C cooler at 3.2 s" and last_shot(tab) == 151
}

test "cooling ends the demonstration for good, and a drag then warms nothing until Lamp" {
  set_time_limit(16m)
  tab = open_house()
  tab.click("Thermal")
  wait(3700ms)
  lamp_outline = css("circle[r='17']")
  expect tab.count(lamp_outline) == 1 and not is_cold(tab)
  tab.click("Cool the wall")
  expect tab.count(lamp_outline) == 0 and hint(tab) == cooling
  last = last_shot(tab)

  use_few_frames(tab)
  for pause in [10s, 60s] {
    wait(pause)
    expect is_cold(tab)
  }

  hold_at(tab, hallway.pipe, 1s)
  expect is_cold(tab) and last_shot(tab) == last
  expect hint(tab) == "Point to read a spot, or choose Lamp. Warming the wall starts a new film."
  tab.click("Lamp")
  hold_at(tab, hallway.pipe, 500ms)
  expect not is_cold(tab) and last_shot(tab) is some(3..=5)
}

test "marks, calls, the stop and the drill in hand all outlast a cooling, which is free" {
  set_time_limit(8m)
  tab = open_house()
  tab.click("Even sweep")
  wait(5s)
  for (kind, at) in [("pipe", hallway.pipe), ("hollow", hallway.hollow), ("phone", hallway.phone)] {
    tab.click("Mark a {kind}")
    click_at(tab, at)
  }

  for label in ["Call pipe: 20 mm", "Call hollow: 30 mm", "Stop: 20 mm", "Drill", "Cool the wall"] {
    tab.click(label)
  }

  use_few_frames(tab)
  wait(10s)
  click_at(tab, hallway.phone)
  wait(9s)
  expect tab.texts(css("dd"))[0] == "265"
}

test "the key cools only a wall that has been warmed, and drilling ends the cooling" {
  set_time_limit(8m)
  tab = open_house(rooms_done: 1)
  tab.press("k")
  expect unavailable(tab) == [false, false, true]
  expect hint(tab) == "Drag across the plaster to warm it."

  tab.click("Even sweep")
  wait(5s)
  for key in ["k", "d"] { tab.press(key) }
  expect hint(tab) == cooling
  click_at(tab, kitchen.phone)
  expect hint(tab) == ""
  wait(9s)
  expect tab.texts(css(".verdict > *")) == ["You found the phone.", "+100"]
  before = tab.screen()
  tab.press("k")
  wait(3s)
  expect tab.screen() == before and degrees(tab, ".warmest") > 25.0
}

test "Lamp, Even sweep and Cool the wall wait until it's cold, by key too, and the rest don't" {
  set_time_limit(8m)
  tab = open_house(rooms_done: 1)

  // The second cooling is pressed halfway through its sweep, and the film ends there.
  for (pause, last, marker) in [(5s, 49, "1"), (1s, 9, "2")] {
    tab.click("Even sweep")
    wait(pause)
    tab.click("Cool the wall")
    wait(200ms)
    for key in ["l", "s", "k"] { tab.press(key) }
    expect unavailable(tab) == [true, true, true] and hint(tab) == cooling
    expect tab.attribute("Lamp", "aria-pressed") == "false"

    // The button that had the focus is disabled now, and mustn't swallow the other keys.
    marks = tab.count(css(".mark"))
    tab.press(marker)
    click_at(tab, kitchen.pipe)
    expect tab.count(css(".mark")) == marks + 1 and hint(tab) == cooling

    expect becomes_true(4s, () => hint(tab) != cooling)
    expect unavailable(tab) == [false, false, false] and is_cold(tab) and last_shot(tab) == last
  }
}
