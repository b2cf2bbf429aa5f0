import shading { Vec2, vec2 }
import test_tabs { css, wait }
import ./player { click_at, open_house, pixel_of }

with test_tabs

test "a mark goes where the wall is clicked, is counted, and is taken away by another click" {
  set_time_limit(120s)
  tab = open_house()
  expect tab.texts(css(".count")) == ["0 of 1", "0 of 1", "0 of 1"]
  tab.click("Mark a hollow")
  click_at(tab, vec2(20, 45))
  expect tab.texts(css(".count")) == ["0 of 1", "1 of 1", "0 of 1"]

  (x, y) = pixel_of(tab, vec2(20, 45))
  box = tab.bounding_box(css(".mark.hollow"))
  expect (box.x + box.width / 2.0 - x).abs() < 2.0 and (box.y + box.height / 2.0 - y).abs() < 2.0
  click_at(tab, vec2(21, 45))
  expect tab.count(css(".mark")) == 0
}
