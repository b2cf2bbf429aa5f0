import shading { Vec2, vec2 }
import test_tabs { BrowserTab, TestColor, css, wait }
import ./grid { center_of }
import ./player { click_at, color, look, open_house, point }
import ./puzzle { Puzzle }
import ./things { Thing }

with test_tabs

// What the eye gets: the picture, the words in the notebook and on the wall, and how many shapes
// are drawn over it. The legend, the chart and the camera on the floor are thermal, so they're left
// out.
data Sight { colors: List<TestColor>, words: List<Text>, shapes: Int }

fn sight(tab: BrowserTab, places: [Vec2]) -> Sight {
  look(tab)
  Sight {
    colors: places.map(at => color(tab, at)),
    words: tab.texts(css("aside > :not(header), aside h2, aside header p, .stage")),
    shapes: tab.count(css(".stage *")),
  }
}

// Plays a house's kitchen with the same moves, whichever house it is. They're aimed at `things`.
fn sights_in(house: Int, things: [Thing], places: [Vec2]) -> List<Sight> {
  tab = open_house(rooms_done: 1, house: house)
  tab.click("Eye")
  var sights: List<Sight> = [sight(tab, places)]
  tab.click("Even sweep")
  wait(1s)
  sights.push(sight(tab, places))

  wait(3s)
  for thing in things.filter(thing => thing.kind.is_target) {
    tab.click("Mark a {thing.kind.name}")
    click_at(tab, thing.middle())
  }

  phone = things.first_where(thing => thing.kind == :phone) else panic("there's no phone")
  tab.click("Drill")
  point(tab, phone.middle())
  sights.push(sight(tab, places))

  click_at(tab, phone.middle())
  wait(9s)
  sights.push(sight(tab, places))
  tab.close()
  sights
}

test "two walls that hide different things look the same to the eye, until the drill" {
  set_time_limit(32m)
  (things, others) = (Puzzle(2, :kitchen).things, Puzzle(3, :kitchen).things)
  var places = List.filled_by(24, i => vec2(F32(i % 6 * 18 + 3), F32(i / 6 * 18 + 3)))
  for thing in things + others {
    spots = thing.footprint()
    for i in 0..spots.size by 13 { places.push(center_of(spots[i])) }
  }

  // Every mark is right in the first house, and the drill is held over its phone.
  (first, second) = (sights_in(2, things, places), sights_in(3, things, places))
  for moment in 0..3 { expect first[moment] == second[moment] }

  (opened, other) = (first[3], second[3])
  expect opened.colors != other.colors and opened.words != other.words
  expect opened.shapes != other.shapes
}
