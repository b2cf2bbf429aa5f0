import test_tabs { wait }
import ./player { clock, last_shot, open_house }

with test_tabs

test "a replay runs into the live wall, which is also at the slider's right end" {
  set_time_limit(8m)
  tab = open_house(rooms_done: 1)
  tab.click("Even sweep")
  wait(5s)
  tab.click("Cool the wall")
  tab.click("Replay")
  wait(4s)
  expect clock(tab) is "3.9 s" | "4.0 s"
  wait(1500ms)
  expect clock(tab) == "Live" and last_shot(tab) == 49

  tab.type("Rewind", "48")
  expect clock(tab) == "4.8 s"
  tab.type("Rewind", "49")
  expect clock(tab) == "Live"
}
