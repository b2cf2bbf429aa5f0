import json
import shading { vec2 }
import test_tabs { css, wait }
import ./places { hallway, kitchen }
import ./player { click_at, clock, drill_at, middle_of, open_house, use_few_frames }
import ./progress { Progress }

with test_tabs

test "the report scores the marks and the hole, and leads on to the next room" {
  set_time_limit(8m)
  tab = open_house()
  tab.click("Mark a pipe")
  click_at(tab, middle_of(:pipe))
  tab.click("Mark a hollow")
  click_at(tab, middle_of(:phone))
  expect tab.count(css(".wrong, .depth")) == 0
  drill_at(tab, middle_of(:phone))
  wait(8s)
  expect tab.texts(css(".line span"))
    == ["You found the phone.", "Pipe, 20 mm deep", "Hollow, 10 mm deep", "Phone, 20 mm deep"]
  expect tab.texts(css(".line b")) == ["+100", "+20", "not marked", "not marked"]
  expect tab.texts(css(".depth")) == ["20 mm", "10 mm", "20 mm"]
  expect tab.count(css(".hollow .wrong")) == 1 and tab.count(css(".pipe .wrong")) == 0

  tab.click("Next room")
  expect tab.texts(css("h2, .job")) == ["The kitchen", "House 1, room 2 of 6"]
  expect tab.texts(css(".count")) == ["0 of 2", "0 of 1", "0 of 1", "1 to ignore"]
  drill_at(tab, middle_of(:pipe, room: :kitchen))
  wait(9s)
  expect tab.texts(css(".verdict > *")) == ["You burst a pipe.", "−50"]
  expect tab.texts(css("dd")) == ["−50", "70"]
}

test "a burst pipe is −50 on every line, the rest isn't marked, and the clock has stopped" {
  set_time_limit(8m)
  tab = open_house()
  tab.click("Even sweep")
  wait(3s)
  expect clock(tab) == "Live"
  drill_at(tab, hallway.pipe)
  wait(8s)
  expect tab.texts(css(".line b, dd, .clock"))
    == ["Stopped", "−50", "not marked", "not marked", "not marked", "−50", "−50"]
  tab.type("Rewind", "10")
  expect clock(tab) == "1.0 s"
  tab.click("Go live")
  expect clock(tab) == "Stopped"
  tab.click("Next room")
  expect clock(tab) == "Live"
}

test "wherever the drill goes, each loss has the same sign, and no unmarked thing is called missed" {
  set_time_limit(8m)
  (at, verdict, room) = each(
    (middle_of(:phone), "+100", "100"),
    (middle_of(:pipe), "−50", "−50"),
    (middle_of(:hollow), "", "0"),
  )

  tab = open_house()
  drill_at(tab, at)
  expect clock(tab) == "Stopped"
  wait(8s)
  expect tab.texts(css(".verdict b")).join("") == verdict
  expect tab.texts(css(".finding b")) == ["not marked", "not marked", "not marked"]
  for (best, shown) in [(-300, "−300"), (0, "0"), (1250, "1250")] {
    tab.store(:local, "progress", json.encode(Progress { scores: [-7], best }))
    wait(100ms)
    expect tab.texts(css("dd")) == [room, "−7", shown]
  }

  widest = Progress { scores: [-1_000_000], best: -1_000_000 }
  tab.store(:local, "progress", json.encode(widest))
  wait(100ms)
  expect tab.texts(css("dd")) == [room, "−1000000", "−1000000"]
  expect not tab.overflows_horizontally(css("aside"))
}

test "the report gives the stop, and what the drill did with it" {
  set_time_limit(8m)
  (stop, at, said, points) = each(
    ("10 mm", hallway.phone, "You stopped in plain plaster.", "0"),
    ("30 mm", hallway.phone, "You drilled through the phone.", "50"),
    ("none", hallway.phone, "You found the phone.", "100"),
    ("40 mm", hallway.plaster, "You stopped in plain plaster.", "0"),
    ("none", hallway.plaster, "You hit nothing but brick.", "0"),
  )

  tab = open_house()
  tab.click("Stop: 20 mm")
  tab.click("Stop: {stop}")
  drill_at(tab, at)
  use_few_frames(tab)
  wait(9s)
  setting = if stop == "none" { "The drill had no stop." } else { "The stop was at {stop}." }
  expect tab.texts(css(".verdict span, .stop, dd")) == [said, setting, points, points]
  expect tab.count(css(".depth")) == 3
}

test "calls show beside their marks, and the report gives each beside the true depth" {
  set_time_limit(8m)
  tab = open_house()
  for (kind, at) in [("pipe", hallway.pipe), ("hollow", hallway.hollow), ("phone", hallway.phone)] {
    tab.click("Mark a {kind}")
    click_at(tab, at)
    tab.click("Call {kind}: 40 mm")
  }

  for choice in ["Call pipe: 20 mm", "Call hollow: 30 mm", "Call phone: none", "Stop: 20 mm"] {
    tab.click(choice)
  }

  expect tab.texts(css(".call")) == ["20 mm?", "30 mm?"]
  drill_at(tab, hallway.phone)
  use_few_frames(tab)
  wait(8s)
  expect tab.texts(css(".verdict span")) == ["You found the phone, without a scratch."]
  expect tab.texts(css(".line b, dd")) == ["+200", "+40", "+5", "+20", "265", "265"]
  expect tab.texts(css(".finding small")) == ["Called 20 mm: doubled", "Called 30 mm: halved"]

  // The kitchen's first two marks are on one pipe, and its third is on nothing.
  tab.click("Next room")
  expect tab.texts(css(".choice [aria-pressed=true], .call")) == ["None"]
  tab.click("Mark a pipe")
  for at in [kitchen.low_on_pipe, kitchen.high_on_pipe] { click_at(tab, at) }
  tab.click("Mark a hollow")
  click_at(tab, vec2(90, 50))
  for choice in ["Call pipe 2: 10 mm", "Call pipe 1: 20 mm", "Call hollow: 40 mm"] {
    tab.click(choice)
  }

  expect tab.texts(css(".beside")) == ["1", "20 mm?", "2", "10 mm?", "40 mm?"]
  drill_at(tab, kitchen.plaster)
  wait(9s)
  expect tab.texts(css(".finding small")) == ["Called 20 mm: halved", "Called 10 mm: a later mark"]
  expect tab.has_text(css(".stray"), "No hollow at this mark")
  expect tab.texts(css(".stray small, dd")) == ["Called 40 mm", "5", "270"]
}

test "steel earns nothing, and a wall that was never warmed has no film to hint at" {
  set_time_limit(8m)
  tab = open_house(rooms_done: 1)
  drill_at(tab, kitchen.cover)
  use_few_frames(tab)
  wait(9s)
  expect tab.texts(css(".verdict span, dd")) == ["You blunted the bit on steel.", "0", "10"]
  expect tab.count(css(".hint")) == 0
}
