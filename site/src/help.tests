import shading { vec2 }
import test_tabs { css, wait }
import ./places { hallway }
import ./player { open_house, pin, point, use_few_frames }

with test_tabs

test "the help opens at its top, and closes" {
  set_time_limit(8m)
  tab = open_house()
  tab.click("How to read a wall")
  expect tab.is_visible("Eye or thermal")
  expect tab.bounding_box(css("dialog h2")).y > 0.0
  for topic in ["pin sound plaster", "a right call doubles", "the drill's stop", "Pin a spot"] {
    expect tab.has_text(css("dialog"), topic)
  }

  tab.click("Back to the wall")
  expect not tab.is_visible("Eye or thermal")
}

test "the help and the notebook explain a hollow that's cooler than the plaster" {
  set_time_limit(8m)
  tab = open_house()
  tab.click("Even sweep")
  use_few_frames(tab)
  wait(22s)
  tab.type("Rewind", "210")
  point(tab, hallway.hollow)
  expect tab.texts(css(".clock, .probe text")) == ["19.9 °C", "21.0 s"]
  point(tab, vec2(76.5, 15.5))
  expect tab.texts(css(".probe text")) == ["20.7 °C"]

  tab.click("How to read a wall")
  for part in ["dialog", "aside > section:nth-of-type(2)"] {
    words = tab.texts(css(part))[0].lower_ascii()
    for phrase in ["warm at first", "cool at first", "turn over from about 13 seconds", "rewind"] {
      expect words.contains(phrase)
    }
  }
}

test "the help and the pins' guide both say to cool a warm wall before a sweep" {
  set_time_limit(8m)
  tab = open_house()
  pin(tab, hallway.plaster, [hallway.pipe, hallway.hollow, hallway.phone])
  expect tab.has_text(css("figcaption"), "Cool the wall before you sweep a warm one")
  tab.click("How to read a wall")
  expect tab.has_text(css("dialog"), "Cool the wall before you sweep a warm one")
  expect tab.has_text(css("dialog dl"), "Cool the wall")
}

test "the help explains each warning that a pin can give" {
  set_time_limit(8m)
  tab = open_house()
  tab.click("How to read a wall")
  for words in ["film has lost its start", "or later", "not enough film"] {
    expect tab.has_text(css("dialog"), words)
  }
}
