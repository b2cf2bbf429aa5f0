import test_tabs { css, open_tab, wait }
import ./player { click_at, middle_of, open_house }

with test_tabs

test "with no aim on the wall, Space shows one before it marks or drills" {
  set_time_limit(8m)
  tab = open_house()
  tab.click("Mark a phone")
  click_at(tab, middle_of(:phone))
  mark = tab.attribute(css(".mark"), "transform")
  tab.hover("Drill")
  expect tab.count(css(".aim")) == 0

  for key in [each("d", "3"), "space"] { tab.press(key) }
  expect not tab.is_visible("Stand back…") and tab.attribute(css(".mark"), "transform") == mark
  expect tab.count(css(".aim")) == 1
  for key in ["d", "space"] { tab.press(key) }
  expect tab.is_visible("Stand back…")
}

test "a wall that can't be drawn can't be drilled" {
  set_time_limit(8m)
  tab = open_tab("/")
  wait(1s)
  expect tab.is_visible("This page needs WebGPU.")
  tab.focus(css("canvas"))
  for key in ["right", "d", "space"] { tab.press(key) }
  expect tab.is_visible("Click where the phone is. You get one hole.")
  expect tab.stored(:local, "progress") is none
}
