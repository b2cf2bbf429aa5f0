import json
import shading { vec2 }
import test_tabs { BrowserTab, css, wait }
import ./places { hallway, kitchen }
import ./player {
  brightness, click_at, drill_at, hint, is_chosen, look, middle_of, open_house, open_save,
  use_few_frames,
}

with test_tabs

test "a wall that's drilled in two tabs at once is scored once" {
  set_time_limit(8m)
  (first, second) = (open_house(), open_house())
  drill_at(first, middle_of(:pipe))
  drill_at(second, middle_of(:phone))
  wait(8s)
  expect second.texts(css("dd")) == ["100", "−50"]
  for tab in [first, second] {
    tab.click("Next room")
    expect tab.texts(css("h2")) == ["The kitchen"]
  }
}

test "a browser that can't save still goes on to the next room" {
  set_time_limit(8m)
  tab = open_house()
  tab.set_storage_full(true)
  drill_at(tab, vec2(48, 20))
  wait(8s)
  tab.click("Next room")
  expect tab.texts(css("h2")) == ["The kitchen"]
}

test "a tab that's been left behind doesn't give the next house's total as its own" {
  set_time_limit(8m)
  tab = open_house()
  drill_at(tab, middle_of(:phone))
  wait(8s)
  expect tab.texts(css("dt, dd")) == ["This room", "100", "This house", "100"]
  tab.store(:local, "progress", json.encode(Progress { house: 2, scores: [7], best: 420 }))
  wait(1s)
  expect tab.texts(css(".job")) == ["House 1, room 1 of 6"]
  expect tab.texts(css("dt, dd")) == ["This room", "100", "Best house", "420"]
}

// Drills the phone in house 1's hallway, and reads the totals.
fn first_report(tab: BrowserTab) -> List<Text> {
  expect tab.texts(css("h2, .job")) == ["The hallway", "House 1, room 1 of 6"]
  drill_at(tab, middle_of(:phone))
  use_few_frames(tab)
  wait(8s)
  tab.texts(css("dt, dd"))
}

test "a damaged save is set aside, and play begins at the first house with no best" {
  set_time_limit(8m)
  save = each(
    `{"house":9223372036854775807,"scores":[10,10,10,10,10,10],"best":60}`,
    `{"house":2,"scores":[9223372036854775807,1],"best":60}`,
    `{"house":-3,"scores":[],"best":60}`,
    `{"house":4,"scores":[10,10,10,10,10,10,10],"best":60}`,
  )

  tab = open_save(save)
  expect first_report(tab) == ["This room", "100", "This house", "100"]
  expect tab.stored(:local, "progress.unread") == save
}

test "after the millionth house comes the first, and the best is kept" {
  set_time_limit(8m)
  tab = open_save(`{"house":1000000,"scores":[10,10,10,10,10,10],"best":60}`)
  expect first_report(tab) == ["This room", "100", "This house", "100", "Best house", "60"]
}

test "the next room keeps the palette, and nothing else that was chosen" {
  set_time_limit(8m)
  tab = open_house()
  use_few_frames(tab)
  tab.click("Even sweep")
  wait(5s)
  for label in ["Gray", "Close look", "Stop: 10 mm"] { tab.click(label) }
  drill_at(tab, hallway.hollow)
  wait(8s)
  expect tab.texts(css(".verdict span, dd")) == ["You found only moths.", "0", "0"]
  expect hint(tab) == "Replay the film to see what each thing did."

  tab.click("Next room")
  expect ["Gray", "Eye", "Lamp", "Stop: none"].all(label => is_chosen(tab, label))
  expect not is_chosen(tab, "Close look")
}

test "a reload before the drill gives the same room, cold and unmarked" {
  set_time_limit(8m)
  tab = open_house(rooms_done: 1)
  tab.click("Even sweep")
  wait(2s)
  tab.click("Mark a phone")
  click_at(tab, kitchen.phone)
  for label in ["Call phone: 20 mm", "Stop: 20 mm", "Pin plaster"] { tab.click(label) }
  click_at(tab, kitchen.plaster)
  expect tab.count(css(".mark, .call, .pin")) == 3

  tab.reload()
  tab.set_gpu_drawing(false)
  wait(300ms)
  expect tab.texts(css("h2, .legend span")) == ["18.0 °C", "20.0 °C", "The kitchen"]
  expect tab.is_disabled("Rewind") and tab.count(css(".mark, .call, .pin")) == 0
  expect is_chosen(tab, "Stop: none") and is_chosen(tab, "Lamp")
  expect hint(tab) == "Drag across the plaster to warm it."
}

test "a newcomer who waits is shown how to warm the wall" {
  set_time_limit(8m)
  tab = open_house()
  expect hint(tab) == "Drag across the plaster to warm it."
  wait(9s)
  look(tab)
  expect hint(tab) == "Watch it cool. Deeper things come later."
  expect brightness(tab, middle_of(:hollow)) > 600
}

test "there's no demonstration after house 1's hallway" {
  set_time_limit(8m)
  (house, rooms_done) = each((1, 1), (2, 0))
  tab = open_house(rooms_done: rooms_done, house: house)
  use_few_frames(tab)
  wait(10s)
  expect tab.is_disabled("Rewind") and hint(tab) == "Drag across the plaster to warm it."
}

test "reloading gives no second try at a wall" {
  set_time_limit(8m)
  tab = open_house()
  drill_at(tab, vec2(5, 5))
  tab.reload()
  expect tab.texts(css("h2")) == ["The kitchen"]
}

test "the attic ends a house, and the next one begins in its hallway" {
  set_time_limit(8m)
  tab = open_house(rooms_done: 5, house: 3)
  drill_at(tab, middle_of(:phone, room: :attic, house: 3))
  wait(9s)
  expect tab.texts(css("dd")) == ["100", "150", "150"]
  tab.click("Next house")
  expect tab.texts(css("h2, .job")) == ["The hallway", "House 4, room 1 of 6"]
}
