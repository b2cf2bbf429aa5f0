import shading { vec2 }
import test_tabs { css, wait }
import ./player { drill_at, middle_of, open_house }

with test_tabs

test "a wall that's drilled in two tabs at once is scored once" {
  set_time_limit(8m)
  (first, second) = (open_house(), open_house())
  drill_at(first, middle_of(:pipe))
  drill_at(second, middle_of(:phone))
  wait(8s)
  expect second.texts(css("dd")) == ["100", "-50"]
  for tab in [first, second] {
    tab.click("Next room")
    expect tab.texts(css("h2")) == ["The kitchen"]
  }
}

test "a browser that can't save still goes on to the next room" {
  set_time_limit(8m)
  tab = open_house()
  tab.set_storage_full(true)
  drill_at(tab, vec2(48, 20))
  wait(8s)
  tab.click("Next room")
  expect tab.texts(css("h2")) == ["The kitchen"]
}
