import shading { vec2 }
import test_tabs { css, wait }
import ./player { drill_at, open_house }

with test_tabs

test "a burst pipe is −50 on every line, the rest isn't marked, and the clock has stopped" {
  set_time_limit(8m)
  tab = open_house()
  tab.click("Even sweep")
  wait(3s)
  expect tab.texts(css(".clock")) == ["Live"]
  drill_at(tab, vec2(50, 10))
  wait(8s)
  expect tab.texts(css(".line b, dd, .clock"))
    == ["Stopped", "−50", "not marked", "not marked", "not marked", "−50", "−50"]
  tab.type("Rewind", "10")
  expect tab.texts(css(".clock")) == ["1.0 s"]
  tab.click("Go live")
  expect tab.texts(css(".clock")) == ["Stopped"]
  tab.click("Next room")
  expect tab.texts(css(".clock")) == ["Live"]
}
