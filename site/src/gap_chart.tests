import test_tabs { BrowserTab, css, wait }
import ./gaps { Gap }
import ./places { far_corner, hallway }
import ./player { click_at, drill_at, open_house, pin, pin_readings, use_few_frames }

with test_tabs

fn number(tab: BrowserTab, selector: Str, attribute: Str, text: Str = "") -> F64 {
  target = if text.is_empty() { css(selector) } else { css(selector, text: text) }
  tab.attribute(target, attribute)?.to_float() else panic("that's no number")
}

// Where a pin's dot is, as seconds and degrees, going only by the chart's labels.
fn dot_of(tab: BrowserTab, letter: Str) -> (F64, F64) {
  (x, y) = (number(tab, ".pin-{letter} circle", "cx"), number(tab, ".pin-{letter} circle", "cy"))
  (x_8, x_30) = (number(tab, ".seconds", "x", "8 s"), number(tab, ".seconds", "x", "30 s"))
  (y_0, y_20) = (number(tab, "line.zero", "y1"), number(tab, ".degrees", "y", "+20 °C"))
  (8.0 * (30.0 / 8.0).pow((x - x_8) / (x_30 - x_8)), 20.0 * (y - y_0) / (y_20 - y_0))
}

test "the hallway's pins are read from a cold wall to the report, wherever the film is rewound to" {
  set_time_limit(16m)
  tab = open_house()
  tab.click("Pin a spot")
  click_at(tab, hallway.pipe)
  expect pin_readings(tab) == ["needs the plaster pin"]
  tab.click("Pin plaster")
  click_at(tab, hallway.plaster)
  expect pin_readings(tab) == ["not enough film"]
  tab.click("Even sweep")
  use_few_frames(tab)
  wait(10s)
  expect pin_readings(tab) == ["4.3 °C cooler at 3.2 s so far"]
  wait(25s)

  tab.click("Pin a spot")
  for at in [hallway.hollow, hallway.phone] { click_at(tab, at) }
  (hollow, phone) = ("17.4 °C warmer at 2.0 s", "4.4 °C cooler at 3.2 s")
  expect pin_readings(tab) == ["4.3 °C cooler at 3.2 s", hollow, phone]
  expect tab.texts(css(".degrees")) == ["−10 °C", "0 °C", "+10 °C", "+20 °C"]
  expect tab.texts(css(".seconds")) == ["2.5 s", "5 s", "8 s", "15 s", "30 s"]
  for (letter, seconds, degrees) in [("a", 3.2, -4.3), ("b", 2.0, 17.4), ("c", 3.2, -4.4)] {
    dot = dot_of(tab, letter)
    expect (dot.0 - seconds).abs() < 0.03 and (dot.1 - degrees).abs() < 0.1
    points = tab.attribute(css(".pin-{letter} polyline"), "points") else panic("there's no curve")
    (x, y) = (number(tab, ".pin-{letter} circle", "cx"), number(tab, ".pin-{letter} circle", "cy"))
    expect points.contains("{x.to_fixed(1)},{y.to_fixed(1)}") and points.words().list().size > 280
  }

  curve = tab.attribute(css(".pin-b polyline"), "points")
  tab.type("Rewind", "10")
  expect pin_readings(tab) == ["4.3 °C cooler at 3.2 s", hollow, phone]
  expect tab.attribute(css(".pin-b polyline"), "points") == curve
  click_at(tab, hallway.low_plaster)
  expect tab.texts(css(".gap > *")) == ["A", "no clear gap", "B", hollow, "C", phone]
  expect tab.has_text(
    css("figcaption"),
    "before 2.5 s means 10 mm, before 5 s 20 mm, before 8 s 30 mm, and later 40 mm",
  )

  drill_at(tab, hallway.phone)
  for moment in ["Stand back…", "You found the phone."] {
    expect tab.is_visible(moment) and pin_readings(tab) == ["no clear gap", hollow, phone]
    expect tab.attribute(css(".pin-b polyline"), "points") == curve and tab.count(css(".pin")) == 4
    wait(8s)
  }

  tab.click("Next room")
  expect tab.count(css("figure, .pin")) == 0
}

test "on a phone the chart is readable below the wall, and the drill ends its so far" {
  set_time_limit(8m)
  tab = open_house()
  tab.resize(390, 800)
  tab.click("Even sweep")
  pin(tab, hallway.plaster, [hallway.pipe])
  wait(6s)
  tab.hover(css("figcaption"))
  (wall, chart) = (tab.bounding_box(css("canvas")), tab.bounding_box(css("figure")))
  expect wall.y == 0.0 and chart.y >= wall.height and chart.y + chart.height <= 801.0
  expect tab.bounding_box(css(".seconds", text: "8 s")).height >= 12.0
  expect not tab.overflows_horizontally(css("html"))

  expect pin_readings(tab) == ["4.3 °C cooler at 3.2 s so far"]
  drill_at(tab, hallway.phone)
  wait(8s)
  expect pin_readings(tab) == ["4.3 °C cooler at 3.2 s"]
  expect tab.bounding_box(css(".verdict")).y >= wall.height
}

test "a film that has lost its start gives no reading or curve" {
  set_time_limit(16m)
  tab = open_house()
  pin(tab, hallway.plaster, [hallway.pipe])
  tab.click("Lamp")
  tab.click("Even sweep")
  use_few_frames(tab)
  wait(25s)
  click_at(tab, far_corner)
  wait(19s)
  expect pin_readings(tab) == ["4.3 °C cooler at 3.2 s so far"]
    and tab.count(css(".pin-a circle")) == 1
  wait(2s)
  expect pin_readings(tab) == ["film has lost its start"] and tab.count(css(".pin-a circle")) == 0
  expect tab.attribute(css(".pin-a polyline"), "points") == ""
}

test "a film that's stopped early warns of it, and keeps its curves" {
  set_time_limit(8m)
  tab = open_house()
  pin(tab, hallway.plaster, [hallway.pipe, hallway.left_plaster])
  tab.click("Even sweep")
  wait(4s)
  tab.click("Cool the wall")

  // The pipe's pin was warmest at 1.2 s, and the film's last shot is at 3.9 s.
  expect pin_readings(tab) == ["4.2 °C cooler at 2.7 s or later", "not enough film"]
  expect tab.count(css(".pin-a circle")) == 1
  expect tab.attribute(css(".pin-b polyline"), "points") is some(points) and not points.is_empty()
}

type Difference = Int where -60_000 <= it <= 60_000

test "the axis takes in every gap, in a few steps" (warmths: List<Difference>) {
  gaps = warmths.map(warmth => Gap { delay: 20, warmth })
  axis = Axis.fitting([Trace { letter: :a, gaps, finding: :no_clear_gap(:settled) }])
  expect warmths.all(warmth => axis.low * axis.step <= warmth <= axis.high * axis.step)
  expect axis.low < 0 < axis.high <= axis.low + 5
}
