// What's in the picture: the room, the lamps, the drill, the peel and what it uncovers.
import shading { direction, vec2 }
import test_tabs { wait }
import ../places { hallway }
import ../player { any_color_near, brightness, color, drill_at, look, middle_of, open_house, point }

with test_tabs

// From a hole in a pipe to a place in its spray.
const spray = vec2(-3, -2)

test "the room has plaster, tape, paper and a floor" {
  set_time_limit(8m)
  tab = open_house()
  look(tab)
  (plaster, tape) = (color(tab, vec2(70, 30)), color(tab, vec2(70, -0.6)))
  expect plaster.r > 140 and plaster.r > plaster.g > 110
  expect tape.b > tape.r + 50
  (paper, boards) = (color(tab, vec2(70, -5.6)), color(tab, vec2(52, 76)))
  expect paper.g > paper.r
  expect boards.r > boards.b + 15
}

test "the lamp is drawn where it's held, and lights the plaster around it" {
  set_time_limit(8m)
  tab = open_house()
  point(tab, vec2(70, 20))
  tab.pointer_down()
  wait(500ms)
  look(tab)
  shade = color(tab, vec2(73.4, 20))
  expect shade.r > 2 * shade.g
  expect color(tab, vec2(78, 20)).r > color(tab, vec2(78, 55)).r + 50
}

test "the tube lamp is drawn halfway across the wall, halfway through its sweep" {
  set_time_limit(8m)
  tab = open_house()
  tab.click("Even sweep")
  wait(800ms)
  look(tab)
  expect any_color_near(tab, vec2(48, 30), 4, seen => seen.r > 2 * seen.g)
  expect color(tab, vec2(54, 57)).r > color(tab, vec2(80, 57)).r + 50
}

test "the plaster peels outward from the hole, and uncovers each thing where it was hidden" {
  set_time_limit(8m)
  tab = open_house()
  tab.click("Thermal")
  drill_at(tab, vec2(88, 4))
  wait(3200ms)
  look(tab)
  expect brightness(tab, vec2(88, 4)) < 370
  expect brightness(tab, vec2(40, 56)) > 380

  wait(7s)
  look(tab)
  (pipe, phone) = (color(tab, vec2(50.3, 20)), color(tab, middle_of(:phone) + vec2(2, 0.5)))
  expect pipe.r > 140 and pipe.r > pipe.b + 70
  expect phone.b > phone.r + 70
  expect brightness(tab, middle_of(:hollow) + vec2(1, 1)) < 130
  (brick, rubble) = (color(tab, vec2(64, 15.5)), color(tab, vec2(48, 71.7)))
  expect 140 > brick.r > brick.g + 20
  expect rubble.r > 45
  expect brightness(tab, vec2(88, 4)) < 30
}

test "the drill is drawn at the hole, and a pipe that it strikes sprays water" {
  set_time_limit(8m)
  tab = open_house()
  drill_at(tab, hallway.pipe)
  wait(300ms)
  look(tab)
  body = color(tab, hallway.pipe + vec2(16, 5.5))
  expect body.g > body.r + 60
  wait(4s)
  look(tab)
  expect any_color_near(tab, hallway.pipe + spray, 2, seen => seen.b > seen.r + 40)
}

test "a phone that's struck sends out green rings" {
  set_time_limit(8m)
  tab = open_house()
  drill_at(tab, middle_of(:phone))
  wait(2s)
  look(tab)
  expect any_color_near(tab, middle_of(:phone), 9, seen => seen.g > max(seen.r, seen.b) + 30)
}

test "a phone that's drilled through is cracked, and one that's just reached has no hole in it" {
  set_time_limit(16m)
  (stop, is_cracked) = each(("20 mm", false), ("30 mm", true))
  tab = open_house()
  hole = middle_of(:phone) + vec2(2, 0.5)
  tab.click("Stop: {stop}")
  drill_at(tab, hole)
  tab.hover("How to read a wall")
  wait(7s)
  look(tab)
  expect (brightness(tab, hole) < 60) == is_cracked

  // Most of the screen round the hole is dead.
  around = List.filled_by(12, step => hole + direction(F32(step) * 0.52) * 1.5)
  dead = around.count(at => brightness(tab, at) < 200)
  expect if is_cracked { dead >= 4 } else { dead == 0 }
}

test "no water comes from a pipe that's beyond the stop" {
  set_time_limit(8m)
  tab = open_house()
  tab.click("Stop: 10 mm")
  drill_at(tab, hallway.pipe)
  wait(4500ms)
  look(tab)
  expect not any_color_near(tab, hallway.pipe + spray, 2, seen => seen.b > seen.r + 40)

  // Once the flakes have gone by, the pipe shows where the hole was.
  wait(3s)
  look(tab)
  expect color(tab, hallway.pipe).r > 140
}

test "moths fly out of a hollow that's struck" {
  set_time_limit(8m)
  tab = open_house()
  drill_at(tab, middle_of(:hollow))
  wait(3500ms)
  look(tab)
  expect any_color_near(tab, middle_of(:hollow), 2, seen => seen.r > 235 and seen.g > 220)
}

test "a steel cover throws sparks, and is uncovered gray" {
  set_time_limit(8m)
  tab = open_house(rooms_done: 1)
  cover = middle_of(:cover, room: :kitchen)
  drill_at(tab, cover)
  wait(1200ms)
  look(tab)
  expect any_color_near(tab, cover, 4, seen => seen.r > 245 and seen.b < 110)
  wait(8s)
  look(tab)
  lid = color(tab, cover + vec2(0, 3.3))
  expect lid.b > 90 and lid.g > lid.r - 15
}
