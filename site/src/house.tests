import json
import shading { vec2 }
import test_tabs { css, wait }
import ./player { drill_at, middle_of, open_house }

with test_tabs

test "a wall that's drilled in two tabs at once is scored once" {
  set_time_limit(8m)
  (first, second) = (open_house(), open_house())
  drill_at(first, middle_of(:pipe))
  drill_at(second, middle_of(:phone))
  wait(8s)
  expect second.texts(css("dd")) == ["100", "−50"]
  for tab in [first, second] {
    tab.click("Next room")
    expect tab.texts(css("h2")) == ["The kitchen"]
  }
}

test "a browser that can't save still goes on to the next room" {
  set_time_limit(8m)
  tab = open_house()
  tab.set_storage_full(true)
  drill_at(tab, vec2(48, 20))
  wait(8s)
  tab.click("Next room")
  expect tab.texts(css("h2")) == ["The kitchen"]
}

test "a tab that's been left behind doesn't give the next house's total as its own" {
  set_time_limit(8m)
  tab = open_house()
  drill_at(tab, middle_of(:phone))
  wait(8s)
  expect tab.texts(css("dt, dd")) == ["This room", "100", "This house", "100"]
  tab.store(:local, "progress", json.encode(Progress { house: 2, scores: [7], best: 420 }))
  wait(1s)
  expect tab.texts(css(".job")) == ["House 1, room 1 of 6"]
  expect tab.texts(css("dt, dd")) == ["This room", "100", "Best house", "420"]
}
