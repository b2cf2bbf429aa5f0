// What's in the player's hand, and what a press on the wall then does to the heat and the film.
import shading { vec2 }
import test_tabs { BrowserTab, css, wait }
import ./places { floorboards }
import ./player {
  click_at, clock, degrees, drill_at, hint, is_chosen, last_shot, new_film_warning, open_house,
  point, probe, surveyed_kitchen, touch, use_few_frames, whole_film,
}

with test_tabs

const patch = vec2(40, 30)

// No spot is hotter than this, so a touch of the lamp would raise it by several degrees.
fn warmest(tab: BrowserTab) -> F64 { degrees(tab, ".warmest") }

test "a click on a rewound film only points, until Lamp is chosen again" {
  set_time_limit(8m)
  tab = surveyed_kitchen()
  before = warmest(tab)
  tab.type("Rewind", "70")
  click_at(tab, patch)
  wait(300ms)
  expect clock(tab) == "7.0 s" and last_shot(tab) == whole_film
  expect tab.count(css(".probe text")) == 1 and not is_chosen(tab, "Lamp")
  expect hint(tab) == "Point to read a spot, or choose Lamp. {new_film_warning}"

  tab.click("Go live")
  expect warmest(tab) <= before
  tab.click("Close look")
  expect hint(tab) == "Point at the wall to bring out faint things. {new_film_warning}"
  tab.click("Close look")
  click_at(tab, patch)
  wait(300ms)
  expect last_shot(tab) == whole_film and not is_chosen(tab, "Lamp")

  tab.click("Lamp")
  wait(300ms)
  expect last_shot(tab) == whole_film and is_chosen(tab, "Lamp")
  expect hint(tab) == "Rewind, or drag across the plaster. {new_film_warning}"
  click_at(tab, patch)
  wait(300ms)
  expect last_shot(tab) is some(1..=3) and degrees(tab, ".probe text") > before + 2.0
  expect hint(tab) == "Watch it cool. Deeper things come later."
}

test "a film that has stopped outlasts a tap and Space, and an Even sweep begins a new one" {
  set_time_limit(8m)
  tab = surveyed_kitchen()
  touch(tab, patch)
  tab.finger_up()
  tab.press_in(css("canvas"), "space")
  wait(300ms)
  expect last_shot(tab) == whole_film

  tab.click("Even sweep")
  wait(1s)
  expect last_shot(tab) is some(8..=10) and not is_chosen(tab, "Lamp")
  expect hint(tab) == "Point to read a spot, or choose Lamp."
}

test "a film that has stopped outlasts the lamp on the floor, until it's dragged up onto the wall" {
  set_time_limit(8m)
  tab = surveyed_kitchen()
  tab.click("Lamp")
  click_at(tab, floorboards)
  tab.pointer_down()
  wait(300ms)
  expect last_shot(tab) == whole_film and is_chosen(tab, "Lamp")

  point(tab, patch)
  wait(300ms)
  expect last_shot(tab) is some(1..=3)
}

test "a marker or the drill stays in hand when the film stops, or is rewound or replayed" {
  set_time_limit(8m)
  tab = surveyed_kitchen(tool: "Mark a pipe")
  click_at(tab, patch)
  expect tab.count(css(".mark.pipe")) == 1
  expect hint(tab) == "Click where you think a pipe is. {new_film_warning}"
  tab.type("Rewind", "70")
  click_at(tab, vec2(70, 30))
  expect tab.count(css(".mark.pipe")) == 2

  tab.click("Drill")
  tab.click("Replay")
  expect is_chosen(tab, "Drill")
}

test "pins go in by finger and by keys, add no heat, and stay until the next room" {
  set_time_limit(8m)
  tab = open_house()
  tab.click("Pin plaster")
  touch(tab, vec2(20.2, 30.8))
  tab.finger_up()
  tab.press("a")
  tab.focus(css("canvas"))
  for key in ["right", "space", "down", "down", "space"] { tab.press(key) }
  wait(300ms)
  expect tab.texts(css(".pin")) == ["P", "A", "B"]
  places =
    [0, 1, 2].map(n => tab.attribute(css(":nth-child({n + 1} of .pin)"), "transform") else "")
  expect places == ["translate(20.5 30.5)", "translate(22.5 30.5)", "translate(22.5 34.5)"]
  expect tab.is_disabled("Rewind") and warmest(tab) == 20.0

  for key in ["p", "space", "space"] { tab.press(key) }
  drill_at(tab, patch)
  use_few_frames(tab)
  wait(8s)
  for key in ["a", "space"] { tab.press(key) }
  expect tab.texts(css(".pin")) == ["A", "B"]
  tab.click("Next room")
  expect tab.count(css(".pin")) == 0
}

test "a drag adds no heat while a running film is replayed or rewound" {
  set_time_limit(8m)
  tab = open_house(rooms_done: 1)
  tab.click("Even sweep")
  wait(5s)
  before = warmest(tab)
  is_replay = each(true, false)
  if is_replay { tab.click("Replay") } else { tab.type("Rewind", "10") }
  point(tab, vec2(10, 30))
  tab.pointer_down()
  for x in [30, 50, 70, 90] {
    point(tab, vec2(F32(x), 30))
    wait(250ms)
  }

  tab.pointer_up()
  expect clock(tab) is "0.9 s" | "1.0 s"
  wait(1s)
  if is_replay { expect clock(tab) is "1.9 s" | "2.0 s" }
  tab.click("Go live")
  expect warmest(tab) < before
}

test "a new room has the lamp in hand, and it stays there if there's no film to replay" {
  set_time_limit(8m)
  tab = open_house()
  drill_at(tab, patch)
  wait(8s)
  tab.click("Next room")
  tab.press("r")
  expect is_chosen(tab, "Lamp")
}

test "a replay that's begun in the middle of a stroke goes on, and the next tap ends it" {
  set_time_limit(8m)
  tab = open_house(rooms_done: 1)
  tab.click("Even sweep")
  wait(3s)
  point(tab, patch)
  tab.pointer_down()
  point(tab, vec2(10, 10))
  tab.press("r")
  tab.pointer_up()
  wait(1s)
  expect clock(tab) is "0.9 s" | "1.0 s"

  tab.click("Lamp")
  tab.tap(css("canvas"))
  wait(300ms)
  expect clock(tab) == "Live"
}

test "a lamp that's held on the floor as the film stops is put away, and warms nothing after" {
  set_time_limit(8m)
  tab = open_house(rooms_done: 1)
  tab.click("Even sweep")
  use_few_frames(tab)
  wait(30s)
  point(tab, floorboards)
  tab.pointer_down()
  expect is_chosen(tab, "Lamp")
  wait(5s)
  expect not is_chosen(tab, "Lamp")

  before = probe(tab, patch)
  wait(1s)
  expect 19.5 < probe(tab, patch) <= before < 20.5 and last_shot(tab) == whole_film
}
