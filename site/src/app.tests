import shading { vec2 }
import test_tabs { TestColor, css, open_tab, wait }
import ./player {
  any_color_near, brightness, color, hint, hold_at, is_chosen, look, middle_of, open_house, point,
}

with test_tabs

test "the room has plaster, tape, paper and a floor" {
  set_time_limit(8m)
  tab = open_house()
  look(tab)
  (plaster, tape) = (color(tab, vec2(70, 30)), color(tab, vec2(70, -0.6)))
  expect plaster.r > 140 and plaster.r > plaster.g > 110
  expect tape.b > tape.r + 50
  (paper, boards) = (color(tab, vec2(70, -5.6)), color(tab, vec2(52, 76)))
  expect paper.g > paper.r
  expect boards.r > boards.b + 15
}

test "the lamp is drawn where it's held, and lights the plaster around it" {
  set_time_limit(8m)
  tab = open_house()
  point(tab, vec2(70, 20))
  tab.pointer_down()
  wait(500ms)
  look(tab)
  shade = color(tab, vec2(73.4, 20))
  expect shade.r > 2 * shade.g
  expect color(tab, vec2(78, 20)).r > color(tab, vec2(78, 55)).r + 50
}

test "a cold wall's thermal view is all one color, whatever is hidden in it" {
  set_time_limit(8m)
  tab = open_house()
  tab.click("Thermal")
  wait(1s)
  look(tab)
  for x in 1..96 by 7 {
    for y in 1..60 by 8 {
      expect color(tab, vec2(F32(x), F32(y))) == TestColor { r: 0x06, g: 0x05, b: 0x1c, a: 255 }
    }
  }

  expect tab.texts(css(".legend span")) == ["18.0 °C", "20.0 °C"]
}

test "the camera comes up when the lamp is put down, and shows a warm patch that fades" {
  set_time_limit(32m)
  tab = open_house()
  hold_at(tab, vec2(72, 15), 1s)
  wait(1s)
  look(tab)
  expect brightness(tab, vec2(72, 15)) > 350
  expect brightness(tab, vec2(72, 45)) < 50 and brightness(tab, vec2(24, 15)) < 50

  // The camera on the floor shows the same.
  expect brightness(tab, vec2(90.4, 67.3)) > 350 and brightness(tab, vec2(83.6, 67.3)) < 50

  // Once the wall is cold the camera goes down, though it can still be raised.
  wait(100s)
  expect is_chosen(tab, "Eye")
  tab.click("Thermal")
  wait(1s)
  look(tab)
  expect brightness(tab, vec2(72, 15)) < 100
}

test "a newcomer who waits is shown how to warm the wall" {
  set_time_limit(8m)
  tab = open_house()
  expect hint(tab) == "Drag across the plaster to warm it."
  wait(9s)
  look(tab)
  expect hint(tab) == "Watch it cool. Deeper things come later."
  expect brightness(tab, middle_of(:hollow)) > 600
}

test "the tube lamp is drawn halfway across the wall, halfway through its sweep" {
  set_time_limit(8m)
  tab = open_house()
  tab.click("Even sweep")
  wait(800ms)
  look(tab)
  expect any_color_near(tab, vec2(48, 30), 4, seen => seen.r > 2 * seen.g)
  expect color(tab, vec2(54, 57)).r > color(tab, vec2(80, 57)).r + 50
}

test "the wall keeps its heat while the GPU is away" {
  set_time_limit(8m)
  tab = open_house()
  hold_at(tab, vec2(20, 45), 1s)
  tab.lose_gpu(missing_for: 1s)
  wait(5s)
  look(tab)
  expect brightness(tab, vec2(20, 45)) > 600 and brightness(tab, vec2(70, 15)) < 50
}

test "a browser with no GPU is told so" {
  set_time_limit(8m)
  tab = open_tab("/")
  wait(100ms)
  expect tab.is_visible("This page needs WebGPU.")
}

test "the page fits a phone" {
  set_time_limit(8m)
  tab = open_house()
  tab.resize(360, 740)
  expect not tab.overflows_horizontally(css("html"))
  expect tab.bounding_box(css("canvas")).width > 340.0
}
