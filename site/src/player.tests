// What the page tests do as a player. Their GPU is slow, so nothing is drawn until they `look`.
import json
import shading { Vec2, direction }
import test_tabs { BrowserTab, TestColor, css, open_blank_tab, wait }
import ./palettes { Palette }
import ./progress { Progress }
import ./puzzle { Puzzle }
import ./rooms { Room }
import ./things { Kind }

pub const new_film_warning = "Warming the wall starts a new film."

// A sweep's film stops after 32 seconds, and this is the number of its last shot.
pub const whole_film = 319

// Each room that's done has earned 10 points.
pub fn open_house(rooms_done: Int = 0, house: Int = 1) -> BrowserTab {
  open_save(json.encode(Progress { house, scores: List.filled(rooms_done, 10) }))
}

// The kitchen, once a sweep's film has stopped by itself.
pub fn surveyed_kitchen(tool: Str = "Lamp") -> BrowserTab {
  tab = open_house(rooms_done: 1)
  tab.click(tool)
  tab.click("Even sweep")
  use_few_frames(tab)
  wait(35s)
  use_usual_frames(tab)
  expect last_shot(tab) == whole_film
  tab
}

// The kitchen, on a touch screen of this size.
pub fn open_phone(width: Int, height: Int) -> BrowserTab {
  tab = open_blank_tab()
  tab.add_touch_screen()
  tab.resize(width, height)
  load(tab, json.encode(Progress { scores: [10] }))
  tab
}

pub fn open_save(save: Str) -> BrowserTab {
  tab = open_blank_tab()
  tab.resize(960, 600)
  load(tab, save)
  tab
}

fn load(tab: BrowserTab, save: Str) {
  tab.add_gpu()
  use_usual_frames(tab)
  tab.store(:local, "progress", save)
  tab.visit("/")
  tab.set_gpu_drawing(false)
  wait(300ms)
}

pub fn use_usual_frames(tab: BrowserTab) { tab.set_frame_rate(10) }

// A test has to run every frame, so this makes a long wait cheaper. A frame moves the game on by at
// most a quarter of a second, so with fewer than four the game would fall behind the test's clock.
pub fn use_few_frames(tab: BrowserTab) { tab.set_frame_rate(4) }

pub fn look(tab: BrowserTab) {
  tab.set_gpu_drawing(true)
  wait(200ms)
  tab.set_gpu_drawing(false)
}

// The canvas's pixel for a place on the wall. This is worked out apart from the page's own framing.
pub fn pixel_of(tab: BrowserTab, at: Vec2) -> (F64, F64) {
  box = tab.bounding_box(css("canvas"))
  cell = min(box.width / 108.0, box.height / 84.0)
  (box.width / 2.0 + (F64(at.x) - 48.0) * cell, box.height / 2.0 + (F64(at.y) - 36.0) * cell)
}

pub fn point(tab: BrowserTab, at: Vec2) {
  (x, y) = pixel_of(tab, at)
  tab.point_at(css("canvas"), x, y)
}

pub fn touch(tab: BrowserTab, at: Vec2, finger: Int = 1) {
  (x, y) = pixel_of(tab, at)
  tab.finger_down(css("canvas"), x, y, finger: finger)
}

pub fn color(tab: BrowserTab, at: Vec2) -> TestColor {
  (x, y) = pixel_of(tab, at)
  tab.color_at(css("canvas"), x, y)
}

pub fn brightness(tab: BrowserTab, at: Vec2) -> Int {
  seen = color(tab, at)
  seen.r + seen.g + seen.b
}

pub fn degrees(tab: BrowserTab, selector: Str) -> F64 {
  label = tab.texts(css(selector))[0].replace("≤ ", "").replace("≥ ", "")
  label.replace(" °C", "").to_float() else panic("that's no temperature")
}

pub fn probe(tab: BrowserTab, at: Vec2) -> F64 {
  point(tab, at)
  degrees(tab, ".probe text")
}

// This is empty if there's no hint.
pub fn hint(tab: BrowserTab) -> Text { tab.texts(css(".hint")).join(" ") }

pub fn clock(tab: BrowserTab) -> Text { tab.texts(css(".clock")).join(" ") }

pub fn last_shot(tab: BrowserTab) -> Int? { tab.attribute("Rewind", "max")?.to_int() }

pub fn pin_readings(tab: BrowserTab) -> List<Text> { tab.texts(css(".gap span")) }

pub fn is_chosen(tab: BrowserTab, button: Str) -> Bool {
  tab.attribute(button, "aria-pressed") == "true"
}

pub fn hold_at(tab: BrowserTab, at: Vec2, time: Duration) {
  point(tab, at)
  tab.pointer_down()
  wait(time)
  tab.pointer_up()
}

pub fn click_at(tab: BrowserTab, at: Vec2) { hold_at(tab, at, 0s) }

// This leaves Pin a spot in hand.
pub fn pin(tab: BrowserTab, plaster: Vec2, spots: [Vec2]) {
  tab.click("Pin plaster")
  click_at(tab, plaster)
  tab.click("Pin a spot")
  for at in spots { click_at(tab, at) }
}

pub fn choose_palette(tab: BrowserTab, palette: Palette) { tab.click(palette.label) }

pub fn chosen_palette(tab: BrowserTab) -> Palette? {
  Palette.all.first_where(palette => is_chosen(tab, palette.label))
}

// The middle of the first thing of this kind in a room.
pub fn middle_of(kind: Kind, room: Room = :hallway, house: Int = 1) -> Vec2 {
  thing = Puzzle(house, room).things.first_where(it => it.kind == kind) else panic("there's none")
  thing.middle()
}

pub fn drill_at(tab: BrowserTab, at: Vec2) {
  tab.click("Drill")
  click_at(tab, at)
}

// Looks along a spiral for something that's small or moving.
pub fn any_color_near(
  tab: BrowserTab,
  at: Vec2,
  reach: F32,
  is_wanted: fn(TestColor) -> Bool,
) -> Bool {
  for step in 0..150 {
    if is_wanted(color(tab, at + direction(F32(step) * 2.4) * (reach * F32(step) / 150))) {
      return true
    }
  }

  false
}
