import shading { vec2 }
import test_tabs { css }
import ./player { click_at, open_house }

with test_tabs

test "a call is on its mark's right, unless that's near the wall's right edge" {
  set_time_limit(8m)
  tab = open_house(rooms_done: 1)
  tab.click("Mark a phone")
  for (at, is_on_the_left) in [(vec2(79, 30), false), (vec2(81, 30), true)] {
    click_at(tab, at)
    tab.click("Call phone: 20 mm")
    (mark, call) = (tab.bounding_box(css(".mark")), tab.bounding_box(css(".call")))
    expect if is_on_the_left { call.x + call.width < mark.x } else { call.x > mark.x + mark.width }
    click_at(tab, at)
  }
}
