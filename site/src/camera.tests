import shading { Vec2, vec2 }
import test_tabs { BrowserTab, TestColor, css, wait }
import ./places { hallway }
import ./player {
  brightness, choose_palette, clock, color, degrees, hold_at, is_chosen, look, middle_of,
  open_house, point, use_few_frames,
}

with test_tabs

fn swept_in_gray() -> BrowserTab {
  tab = open_house()
  choose_palette(tab, :gray)
  tab.click("Even sweep")
  wait(6s)
  tab
}

test "after a sweep, the hollow is bright, and the pipe and the phone are dark" {
  set_time_limit(8m)
  tab = swept_in_gray()
  look(tab)
  bare = color(tab, hallway.plaster).g
  expect color(tab, middle_of(:hollow)).g > bare + 100
  expect color(tab, middle_of(:pipe)).g < bare - 30
  expect color(tab, middle_of(:phone)).g < bare - 30
}

test "a spot's color, read against the legend, is the temperature that the probe gives" {
  set_time_limit(8m)
  tab = swept_in_gray()
  for place in [hallway.plaster, middle_of(:hollow) + vec2(3, 0), middle_of(:phone)] {
    at = place.map(F32.floor) + 0.5
    point(tab, at)
    look(tab)
    (low, high) = (degrees(tab, ".coolest"), degrees(tab, ".warmest"))
    shown = low + (high - low) * F64(color(tab, at).g) / 255.0
    expect high > low + 5.0
    expect (shown - degrees(tab, ".probe text")).abs() < 0.5
  }
}

test "a close look spends the whole palette on what's near the pointer" {
  set_time_limit(8m)
  tab = swept_in_gray()
  wide = degrees(tab, ".warmest") - degrees(tab, ".coolest")
  tab.click("Close look")
  point(tab, hallway.plaster)
  expect degrees(tab, ".warmest") - degrees(tab, ".coolest") < wide / 5.0
}

test "rewinding shows the wall as it was, a replay moves on from there, and the lamp ends it" {
  set_time_limit(8m)
  tab = swept_in_gray()
  tab.type("Rewind", "8")
  wait(1s)
  look(tab)
  expect clock(tab) == "0.8 s"
  expect color(tab, vec2(28, 10)).g > 200 and color(tab, middle_of(:hollow)).g < 10

  tab.click("Replay")
  wait(2s)
  expect clock(tab) is "1.9 s" | "2.0 s"
  tab.click("Even sweep")
  wait(200ms)
  expect clock(tab) == "Live"
}

test "when a paused shot drops off the film, the clock moves on with the picture" {
  set_time_limit(8m)
  tab = open_house()
  use_few_frames(tab)
  hold_at(tab, hallway.plaster, 18s)
  wait(500ms)
  tab.type("Rewind", "8")
  expect clock(tab) == "0.8 s"
  wait(31s)

  // The film ran for 48 seconds, and keeps the last 45.
  expect clock(tab) == "3.0 s"
}

// How far down the chart the probe's curve ends, from 0 to 100.
fn end_of_curve(tab: BrowserTab, at: Vec2) -> F64 {
  point(tab, at)
  points = tab.attribute(css(".reel polyline"), "points") else panic("there's no curve")
  points.trim().cut_last(',').1?.to_float() else panic("the curve is empty")
}

fn red_of(tab: BrowserTab, selector: Str) -> F64 {
  fill = tab.attribute(css(selector), "fill") else panic("it has no fill")
  fill.replace("rgb(", "").cut(' ').0.to_float() else panic("that's no color")
}

test "the chart follows the spot under the pointer, and the legend runs from dark to light" {
  set_time_limit(8m)
  tab = swept_in_gray()
  bare = end_of_curve(tab, hallway.plaster)
  expect end_of_curve(tab, middle_of(:hollow)) < bare - 10.0
  expect end_of_curve(tab, middle_of(:pipe)) > bare + 10.0
  expect red_of(tab, ".legend rect:first-child") < 6.0
  expect red_of(tab, ".legend rect:last-child") > 254.0
}

test "a cold wall's thermal view is all one color, whatever is hidden in it" {
  set_time_limit(8m)
  tab = open_house()
  tab.click("Thermal")
  wait(1s)
  look(tab)
  for x in 1..96 by 7 {
    for y in 1..60 by 8 {
      expect color(tab, vec2(F32(x), F32(y))) == TestColor { r: 0x06, g: 0x05, b: 0x1c, a: 255 }
    }
  }

  expect tab.texts(css(".legend span")) == ["18.0 °C", "20.0 °C"]
}

test "the camera comes up when the lamp is put down, and shows a warm patch that fades" {
  set_time_limit(32m)
  tab = open_house()
  hold_at(tab, vec2(72, 15), 1s)
  wait(1s)
  look(tab)
  expect brightness(tab, vec2(72, 15)) > 350
  expect brightness(tab, vec2(72, 45)) < 50 and brightness(tab, vec2(24, 15)) < 50

  // The camera on the floor shows the same.
  expect brightness(tab, vec2(90.4, 67.3)) > 350 and brightness(tab, vec2(83.6, 67.3)) < 50

  // Once the wall is cold the camera goes down, though it can still be raised.
  wait(100s)
  expect is_chosen(tab, "Eye")
  tab.click("Thermal")
  wait(1s)
  look(tab)
  expect brightness(tab, vec2(72, 15)) < 100
}
