import math { pi }
import random { Rng }
import test_tabs { BrowserTab, css, wait }
import ./places { kitchen }
import ./player {
  click_at, is_chosen, open_house, open_phone, pixel_of, probe, touch, use_few_frames,
}

with test_tabs

// Slides a finger to this many pixels from a place on the wall.
fn slide(tab: BrowserTab, from: Vec2, right: F64, down: F64, finger: Int = 1) {
  (x, y) = pixel_of(tab, from)
  tab.finger_move(css("canvas"), x + right, y + down, finger: finger)
}

fn expect_no_hole(tab: BrowserTab, save: Text?) {
  expect not tab.is_visible("Stand back…") and tab.stored(:local, "progress") == save
  expect is_chosen(tab, "Drill")
}

test "a swipe, two fingers or an interrupted touch doesn't drill, and a tap that slips does" {
  set_time_limit(16m)
  (width, height) = each((390, 844), (844, 390))
  tab = open_phone(width, height)
  save = tab.stored(:local, "progress")
  tab.tap("Drill")

  touch(tab, kitchen.pipe)
  slide(tab, kitchen.pipe, 0.0, -100.0)
  tab.finger_up()
  expect_no_hole(tab, save)

  touch(tab, kitchen.pipe)
  for up in [100.0, 0.0] { slide(tab, kitchen.pipe, 0.0, -up) }
  tab.finger_up()
  expect_no_hole(tab, save)

  touch(tab, kitchen.pipe, finger: 1)
  touch(tab, kitchen.pipe + vec2(6, 0), finger: 2)
  for finger in [1, 2] { tab.finger_up(finger: finger) }
  expect_no_hole(tab, save)

  touch(tab, kitchen.pipe)
  tab.cancel_touch()
  expect_no_hole(tab, save)

  touch(tab, kitchen.phone)
  slide(tab, kitchen.phone, 3.0, 0.0)
  tab.finger_up()
  expect tab.is_visible("Stand back…")
  use_few_frames(tab)
  wait(9s)
  expect tab.texts(css(".verdict > *")) == ["You found the phone.", "+100"]
}

// Each of these makes a touch something other than a tap.
type Spoiler = strays | is_joined | joins | is_interrupted

fn wobble(tab: BrowserTab, edit rng: Rng, at: Vec2, least: F64, most: F64) {
  (angle, distance) = (rng.float() * 2.0 * pi, least + rng.float() * (most - least))
  slide(tab, at, distance * angle.cos(), distance * angle.sin())
}

// The other finger may be anywhere: on the wall, on some words, or on Replay, which is disabled.
fn touch_elsewhere(tab: BrowserTab, turn: Int) {
  target = [css("canvas"), css("h2"), css(".timeline")][turn % 3]
  tab.finger_down(target, 20.0, 20.0, finger: 2)
}

test "whatever fingers do, only a lone one that keeps within 10 pixels drills, where it landed" {
  set_time_limit(32m)
  tab = open_phone(800, 700)
  save = tab.stored(:local, "progress")
  tab.press("d")
  var rng = random.new(1)
  for turn in 0..6 {
    for spoiler in Spoiler.all {
      at = vec2(F32(rng.between(20, 76)), F32(rng.between(15, 45)))
      if spoiler == :joins { touch_elsewhere(tab, turn) }
      touch(tab, at)
      if spoiler == :is_joined { touch_elsewhere(tab, turn) }
      if spoiler == :strays { wobble(tab, edit rng, at, 10.5, 11.0 + 20.0 * F64(turn / 2)) }
      if rng.chance(0.5) { wobble(tab, edit rng, at, 0.0, 9.5) }
      match spoiler {
        :strays => tab.finger_up()
        :is_interrupted => tab.cancel_touch()
        :joins | :is_joined => for finger in if turn < 3 { [1, 2] } else { [2, 1] } {
          tab.finger_up(finger: finger)
        }
      }

      expect_no_hole(tab, save)
    }
  }

  // This one lands just inside the wall's edge, rests there, and is lifted from outside it.
  edge = vec2(0.5, 30)
  touch(tab, edge)
  wait(1s)
  slide(tab, edge, -9.5, 0.0)
  expect_no_hole(tab, save)
  tab.finger_up()
  expect tab.is_visible("Stand back…")
}

test "two taps within a tick both warm the wall, and not what's between them" {
  set_time_limit(8m)
  tab = open_house()
  tab.click("Thermal")
  (left, right) = (vec2(15, 30), vec2(80, 30))
  if each("mouse", "fingers") == "mouse" {
    for at in [left, right] { click_at(tab, at) }
  } else {
    touch(tab, left, finger: 1)
    touch(tab, right, finger: 2)
    for finger in [1, 2] { tab.finger_up(finger: finger) }
  }

  wait(100ms)
  expect probe(tab, vec2(48, 30)) == 18.0
  expect probe(tab, left) > 24.0 and probe(tab, right) > 24.0
}

test "the lamp follows the finger that pressed last, whatever another one does" {
  set_time_limit(8m)
  tab = open_house(rooms_done: 1)
  tab.click("Thermal")
  touch(tab, vec2(15, 15), finger: 1)
  if each(true, false) { wait(100ms) }
  touch(tab, vec2(80, 30), finger: 2)
  (x, y) = pixel_of(tab, vec2(15, 45))
  tab.finger_move(css("canvas"), x, y, finger: 1)
  wait(100ms)
  tab.finger_up(finger: 1)
  wait(500ms)
  tab.finger_up(finger: 2)
  expect probe(tab, vec2(48, 30)) == 18.0 and probe(tab, vec2(15, 45)) == 18.0
  expect probe(tab, vec2(15, 15)) > 22.0 and probe(tab, vec2(80, 30)) > 55.0
}

test "only the mouse's main button drills" {
  set_time_limit(8m)
  tab = open_house(rooms_done: 1)
  save = tab.stored(:local, "progress")
  tab.click("Drill")
  tab.right_click(css("canvas"))
  expect_no_hole(tab, save)
  click_at(tab, kitchen.cover)
  expect tab.is_visible("Stand back…")
}
