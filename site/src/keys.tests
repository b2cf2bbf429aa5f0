import test_tabs { BrowserTab, css, wait }
import ./palettes { Palette }
import ./places { hallway }
import ./player { choose_palette, chosen_palette, click_at, clock, hint, is_chosen, open_house }

with test_tabs

test "a room can be played from the keyboard" {
  set_time_limit(8m)
  tab = open_house()
  tab.focus(css("canvas"))
  tab.key_down("space")
  wait(500ms)
  tab.key_up("space")
  wait(200ms)
  expect is_chosen(tab, "Thermal")

  // The aim starts at the middle of the wall, and the phone is at (56, 46).
  for _ in 0..4 { tab.press("right") }
  for _ in 0..8 { tab.press("down") }
  for key in ["3", "space", "d", "space"] { tab.press(key) }
  wait(8s)
  expect tab.texts(css(".line b")) == ["+100", "not marked", "not marked", "+20"]
}

test "a key takes the drill's stop through its depths, and the hint gives it" {
  set_time_limit(8m)
  tab = open_house()
  tab.press("d")
  for stop in ["10", "20", "30", "40", "None", "10"] {
    tab.press("x")
    expect tab.texts(css(".choice [aria-pressed=true]")) == [stop]
  }

  expect hint(tab) == "Click where the phone is. Your one hole stops at 10 mm."
}

test "a key calls the mark at the aim, and no other" {
  set_time_limit(8m)
  tab = open_house()
  tab.focus(css("canvas"))
  for key in ["right", "1", "space", "m", "m", "down", "down", "m"] { tab.press(key) }
  expect tab.texts(css(".call")) == ["20 mm?"]
  for key in ["2", "space", "m"] { tab.press(key) }
  expect tab.texts(css(".call")) == ["20 mm?", "10 mm?"]
  for key in ["up", "up", "m", "m", "m"] { tab.press(key) }
  expect tab.texts(css(".call")) == ["10 mm?"]
}

test "straight after a palette is chosen, 1 picks up the pipe's marker and R replays" {
  set_time_limit(8m)
  tab = open_house()
  tab.click("Even sweep")
  wait(5s)
  tab.click("Drill")
  choose_palette(tab, :rainbow)
  tab.press("1")
  click_at(tab, hallway.pipe)
  expect tab.count(css(".mark.pipe")) == 1 and not tab.is_visible("Stand back…")

  choose_palette(tab, :iron)
  tab.press("r")
  expect clock(tab) == "0.0 s" and chosen_palette(tab) == Palette.iron
}

test "no control keeps the keys from the game while it has the focus" {
  set_time_limit(8m)
  tab = open_house()
  tab.click("Even sweep")
  wait(500ms)
  tab.focus(css("canvas"))
  for _ in 0..tab.count(css(":is(button, input, select, textarea):enabled")) {
    tab.press("tab")
    for (key, tool) in [("d", "Drill"), ("1", "Mark a pipe")] {
      tab.press(key)
      expect is_chosen(tab, tool)
    }
  }

  expect tab.is_focused("How to read a wall")
}

test "each palette can be chosen by keys alone, and the keys then aim" {
  set_time_limit(8m)
  tab = open_house()
  tab.focus(css("canvas"))
  for (palette, key) in [(Palette.gray, "enter"), (:rainbow, "space"), (:iron, "enter")] {
    for _ in 0..6 {
      if not tab.is_focused(palette.label) { tab.press("tab") }
    }

    tab.press(key)
    expect chosen_palette(tab) == palette and tab.count(css(".aim")) == 0
  }

  tab.press("right")
  expect tab.attribute(css(".probe"), "transform") == "translate(50 30)"
}

// All that a key can change.
fn state_of(tab: BrowserTab) -> List<Text> {
  aim = tab.attribute(css(".probe"), "transform") else "no aim"
  tab.texts(css("[aria-pressed=true], .stage, .clock, .count")) + [aim]
}

test "straight after a palette is chosen, each key does just what it does on the wall" {
  set_time_limit(16m)
  (plain, tab) = (open_house(), open_house())
  keys: List<Text> = ["right", "down", "3", "space", "up", "g", "i", "down", "left"]
  for index, key in keys + commands.map(command => Text(command.keys)) {
    // Each palette is chosen twice running, and only the second time is it already in use.
    palette = Palette.all[index / 2 % Palette.all.size]
    choose_palette(plain, palette)
    plain.press_in(css("canvas"), key)
    choose_palette(tab, palette)
    tab.press(key)
    wait(200ms)
    expect chosen_palette(tab) == palette and state_of(tab) == state_of(plain)
  }
}

test "the arrow keys keep the aim a cell inside the wall's edges" {
  set_time_limit(8m)
  tab = open_house(rooms_done: 1)
  tab.focus(css("canvas"))
  for (across, along, corner) in [("right", "down", "95 59"), ("left", "up", "1 1")] {
    for _ in 0..50 {
      tab.press(across)
      tab.press(along)
    }

    expect tab.attribute(css(".probe"), "transform") == "translate({corner})"
  }
}
