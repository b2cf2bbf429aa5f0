import shading { vec2 }
import test_tabs { wait }
import ./player { color, look, open_house, point }

with test_tabs

test "the room has plaster, tape, paper and a floor" {
  set_time_limit(120s)
  tab = open_house()
  look(tab)
  (plaster, tape) = (color(tab, vec2(70, 30)), color(tab, vec2(70, -0.6)))
  expect plaster.r > 140 and plaster.r > plaster.g > 110
  expect tape.b > tape.r + 50
  (paper, boards) = (color(tab, vec2(70, -5.6)), color(tab, vec2(52, 76)))
  expect paper.g > paper.r
  expect boards.r > boards.b + 15
}

test "the lamp is drawn where it's held, and lights the plaster around it" {
  set_time_limit(120s)
  tab = open_house()
  point(tab, vec2(70, 20))
  tab.pointer_down()
  wait(500ms)
  look(tab)
  shade = color(tab, vec2(73.4, 20))
  expect shade.r > 2 * shade.g
  expect color(tab, vec2(78, 20)).r > color(tab, vec2(78, 55)).r + 50
}
