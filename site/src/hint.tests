import test_tabs { css }
import ./places { hallway }
import ./player { click_at, hint, open_house }

with test_tabs

test "each pin has its hint, and the plaster pin alone asks for a spot" {
  set_time_limit(8m)
  tab = open_house()
  tab.click("Pin plaster")
  expect hint(tab) == "Click sound plaster, away from any trace."
  click_at(tab, hallway.plaster)
  expect tab.has_text(css("aside"), "Pin a spot, to chart its gap from the plaster.")
  tab.click("Pin a spot")
  expect hint(tab) == "Click the middle of a trace."
}
