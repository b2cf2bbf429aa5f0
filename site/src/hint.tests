import shading { vec2 }
import test_tabs { css }
import ./places { hallway }
import ./player { click_at, hint, new_film_warning, open_house, pixel_of, surveyed_kitchen }

with test_tabs

test "each pin has its hint, and the plaster pin alone asks for a spot" {
  set_time_limit(8m)
  tab = open_house()
  tab.click("Pin plaster")
  expect hint(tab) == "Click sound plaster, away from any trace."
  click_at(tab, hallway.plaster)
  expect tab.has_text(css("aside"), "Pin a spot, to chart its gap from the plaster.")
  tab.click("Pin a spot")
  expect hint(tab) == "Click the middle of a trace."
}

test "the longest hints keep clear of the wall and the camera on the floor, in any window" {
  set_time_limit(8m)
  tab = surveyed_kitchen()
  tab.click("Stop: 20 mm")
  for tool in ["Close look", "Drill"] {
    tab.click(tool)
    for (width, height) in [
      (320, 640), (390, 800), (740, 360), (850, 460), (960, 600), (1280, 720),
    ] {
      tab.resize(width, height)
      (stage, box) = (tab.bounding_box(css("canvas")), tab.bounding_box(css(".hint")))

      // The camera's body begins at 78.8, and the wall ends at 60.
      (camera, foot) = pixel_of(tab, vec2(78.8, 60))
      expect hint(tab).ends_with(new_film_warning)
      expect box.x >= stage.x and box.x + box.width <= stage.x + camera
      expect box.y >= stage.y + foot
    }
  }
}
