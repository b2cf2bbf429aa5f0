// What a finger does with the drill in hand.
import shading { Vec2, vec2 }
import test_tabs { BrowserTab, css, wait }
import ./player { open_phone, pixel_of, touch }

with test_tabs

// These are in the kitchen.
const pipe = vec2(72, 40)
const phone = vec2(62, 14)

// Slides a finger to this many pixels from a place on the wall.
fn slide(tab: BrowserTab, from: Vec2, right: F64, down: F64, finger: Int = 1) {
  (x, y) = pixel_of(tab, from)
  tab.finger_move(css("canvas"), x + right, y + down, finger: finger)
}

fn expect_no_hole(tab: BrowserTab, save: Text?) {
  expect not tab.is_visible("Stand back…") and tab.stored(:local, "progress") == save
  expect tab.attribute("Drill", "aria-pressed") == "true"
}

test "a swipe, two fingers or an interrupted touch doesn't drill, and a tap that slips does" {
  set_time_limit(16m)
  (width, height) = each((390, 844), (844, 390))
  tab = open_phone(width, height)
  save = tab.stored(:local, "progress")
  tab.tap("Drill")

  touch(tab, pipe)
  slide(tab, pipe, 0.0, -100.0)
  tab.finger_up()
  expect_no_hole(tab, save)

  touch(tab, pipe)
  for up in [100.0, 0.0] { slide(tab, pipe, 0.0, -up) }
  tab.finger_up()
  expect_no_hole(tab, save)

  touch(tab, pipe, finger: 1)
  touch(tab, pipe + vec2(6, 0), finger: 2)
  for finger in [1, 2] { tab.finger_up(finger: finger) }
  expect_no_hole(tab, save)

  touch(tab, pipe)
  tab.cancel_touch()
  expect_no_hole(tab, save)

  touch(tab, phone)
  slide(tab, phone, 3.0, 0.0)
  tab.finger_up()
  expect tab.is_visible("Stand back…")
  tab.set_frame_rate(4)
  wait(9s)
  expect tab.texts(css(".verdict > *")) == ["You found the phone.", "+100"]
}
