import json
import shading { vec2 }
import test_tabs { css, wait }
import ./player { drill_at, middle_of, open_house }
import ./progress { Progress }

with test_tabs

test "a burst pipe is −50 on every line, the rest isn't marked, and the clock has stopped" {
  set_time_limit(8m)
  tab = open_house()
  tab.click("Even sweep")
  wait(3s)
  expect tab.texts(css(".clock")) == ["Live"]
  drill_at(tab, vec2(50, 10))
  wait(8s)
  expect tab.texts(css(".line b, dd, .clock"))
    == ["Stopped", "−50", "not marked", "not marked", "not marked", "−50", "−50"]
  tab.type("Rewind", "10")
  expect tab.texts(css(".clock")) == ["1.0 s"]
  tab.click("Go live")
  expect tab.texts(css(".clock")) == ["Stopped"]
  tab.click("Next room")
  expect tab.texts(css(".clock")) == ["Live"]
}

test "wherever the drill goes, each loss has the same sign, and no unmarked thing is called missed" {
  set_time_limit(8m)
  (at, verdict, room) = each(
    (middle_of(:phone), "+100", "100"),
    (middle_of(:pipe), "−50", "−50"),
    (middle_of(:hollow), "", "0"),
  )

  tab = open_house()
  drill_at(tab, at)
  expect tab.texts(css(".clock")) == ["Stopped"]
  wait(8s)
  expect tab.texts(css(".verdict b")).join("") == verdict
  expect tab.texts(css(".finding b")) == ["not marked", "not marked", "not marked"]
  for (best, shown) in [(-300, "−300"), (0, "0"), (1250, "1250")] {
    tab.store(:local, "progress", json.encode(Progress { scores: [-7], best }))
    wait(100ms)
    expect tab.texts(css("dd")) == [room, "−7", shown]
  }

  widest = Progress { scores: [-1_000_000], best: -1_000_000 }
  tab.store(:local, "progress", json.encode(widest))
  wait(100ms)
  expect tab.texts(css("dd")) == [room, "−1000000", "−1000000"]
  expect not tab.overflows_horizontally(css("aside"))
}

test "the report gives the stop, and what the drill did with it" {
  set_time_limit(8m)
  (phone, bare) = (vec2(56.5, 46.5), vec2(20.5, 30.5))
  (stop, at, said, points) = each(
    ("10 mm", phone, "You stopped in plain plaster.", "0"),
    ("30 mm", phone, "You drilled through the phone.", "50"),
    ("none", phone, "You found the phone.", "100"),
    ("40 mm", bare, "You stopped in plain plaster.", "0"),
    ("none", bare, "You hit nothing but brick.", "0"),
  )

  tab = open_house()
  tab.click("Stop: 20 mm")
  tab.click("Stop: {stop}")
  drill_at(tab, at)
  tab.set_frame_rate(4)
  wait(9s)
  setting = if stop == "none" { "The drill had no stop." } else { "The stop was at {stop}." }
  expect tab.texts(css(".verdict span, .stop, dd")) == [said, setting, points, points]
  expect tab.count(css(".depth")) == 3
}
