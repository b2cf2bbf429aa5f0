import shading { vec2 }
import test_tabs { css, wait }
import ./bench { tick_from_sweep }
import ./grid { spot_at }
import ./player { click_at, open_house, pixel_of }
import ./things { Depth, Thing, wall_with }

with test_tabs

test "a mark goes where the wall is clicked, is counted, and is taken away by another click" {
  set_time_limit(8m)
  tab = open_house()
  expect tab.texts(css(".count")) == ["0 of 1", "0 of 1", "0 of 1"]
  tab.click("Mark a hollow")
  click_at(tab, vec2(20, 45))
  expect tab.texts(css(".count")) == ["0 of 1", "1 of 1", "0 of 1"]

  (x, y) = pixel_of(tab, vec2(20, 45))
  box = tab.bounding_box(css(".mark.hollow"))
  expect (box.x + box.width / 2.0 - x).abs() < 2.0 and (box.y + box.height / 2.0 - y).abs() < 2.0
  click_at(tab, vec2(21, 45))
  expect tab.count(css(".mark")) == 0
}

test "Stop is above Drill, and Lamp, Even sweep and Cool the wall can be read and pressed" {
  set_time_limit(8m)
  tab = open_house(rooms_done: 1)
  width = each(390, 960)
  tab.resize(width, 800)
  stop = tab.bounding_box(css("[aria-label=Stop]"))
  expect stop.y + stop.height <= tab.bounding_box("Drill").y

  for label in ["Lamp", "Even sweep", "Cool the wall"] {
    box = tab.bounding_box(label)
    expect tab.texts(label) == [label] and not tab.overflows_horizontally(label)
    expect box.x >= 0.0 and box.x + box.width <= F64(width) and box.height >= 40.0
    tab.click(label)
    wait(500ms)
  }

  expect tab.is_visible("Cooling the wall…") and not tab.overflows_horizontally(css("html"))
}

// The warmth of one spot in each second of an even sweep's film.
fn cooling_over(things: [Thing]) -> List<Int> {
  var wall = wall_with(things), readings = List<Int>()
  for tick in 0..32 * 30 {
    if tick % 30 == 0 { readings.push(wall.surface()[spot_at(48, 27)]) }
    tick_from_sweep(edit wall, tick)
  }

  readings
}

test "what the notebook says of each kind of thing is true of its heat, at every depth" {
  set_time_limit(8m)
  bare = cooling_over([])
  for kind in Kind.all {
    words = how_it_shows(kind).lower_ascii()
    expect words.contains("warm") != words.contains("cool")
    sign = if words.contains("warm") { 1 } else { -1 }
    for depth in [Depth(1), 2, 3, 4] {
      readings = cooling_over([Thing.centered(kind, depth, vec2(48, 27))])
      leads = List.filled_by(bare.size, second => (readings[second] - bare[second]) * sign)

      // The probe can show a tenth of a degree.
      turn = leads.find_where(lead => lead <= -100)
      expect leads[..=13].any(lead => lead >= 100)
      expect (turn is some(14..)) == (depth <= 2) and (turn is none) == (depth > 2)
      expect turn is none or words.contains("at first")
    }
  }
}
