import test_tabs { css, wait }
import ./player { open_house }

with test_tabs

test "a room can be played from the keyboard" {
  set_time_limit(8m)
  tab = open_house()
  tab.focus(css("canvas"))
  tab.key_down("space")
  wait(500ms)
  tab.key_up("space")
  wait(200ms)
  expect tab.attribute("Thermal", "aria-pressed") == "true"

  // The aim starts at the middle of the wall, and the phone is at (56, 46).
  for _ in 0..4 { tab.press("right") }
  for _ in 0..8 { tab.press("down") }
  for key in ["3", "space", "d", "space"] { tab.press(key) }
  wait(8s)
  expect tab.texts(css(".line b")) == ["+100", "missed", "missed", "+20"]
}

test "the help opens and closes" {
  set_time_limit(8m)
  tab = open_house()
  tab.click("How to read a wall")
  expect tab.is_visible("Eye or thermal")
  tab.click("Back to the wall")
  expect not tab.is_visible("Eye or thermal")
}
