// Reaching the controls on a touch screen. A test's own steps scroll to whatever they press, which
// a player can't do, so these only press what a finger has brought into view.
import test_tabs { BoundingBox, BrowserTab, css, wait }
import ./places { kitchen }
import ./player { clock, open_house, open_phone, touch, use_few_frames }

with test_tabs

data Phone { tab: BrowserTab, width: F64, height: F64 }

fn Phone.new(width: Int, height: Int) -> Phone {
  Phone { tab: open_phone(width, height), width: F64(width), height: F64(height) }
}

fn Phone.turn_to(edit self, width: Int, height: Int) {
  @tab.resize(width, height)
  (@width, @height) = (F64(width), F64(height))
}

fn Phone.holds(self, box: BoundingBox) -> Bool {
  box.x >= 0.0
    and box.y >= -1.0
    and box.x + box.width <= @width + 1.0
    and box.y + box.height <= @height + 1.0
}

// It's all on the screen, and not under the picture.
fn Phone.shows(self, box: BoundingBox) -> Bool {
  picture = @tab.bounding_box(css("canvas"))
  @holds(box) and (box.x >= picture.x + picture.width or box.y >= picture.y + picture.height - 1.0)
}

// A swipe up from the screen's bottom right corner, or down to it if `distance` is negative.
fn Phone.swipe(self, distance: F64) {
  page = @tab.bounding_box(css("main"))
  (x, y) = (@width - 8.0, @height - 8.0 + min(distance, 0.0) - page.y)
  @tab.finger_down(css("main"), x, y)
  @tab.finger_move(css("main"), x, y - distance)
  @tab.finger_up()
}

fn Phone.reach(self, target: Str) {
  for _ in 0..10 {
    box = @tab.bounding_box(target)
    if @shows(box) { break }
    @swipe((box.y - @height / 2.0).clamp(16.0 - @height, @height - 16.0))
  }

  expect @shows(@tab.bounding_box(target))
  expect @holds(@tab.bounding_box(css("canvas")))
}

fn Phone.press(self, label: Str) {
  @reach(label)
  @tab.tap(label)
}

test "the kitchen can be played by fingers alone on a screen that's held sideways" {
  set_time_limit(16m)
  (width, height) = each((844, 390), (667, 375), (800, 600), (932, 430))
  phone = Phone(width, height)
  tab = phone.tab
  expect tab.bounding_boxes(css("button")).any(box => phone.shows(box))
  phone.press("Even sweep")
  wait(3s)
  phone.press("Rewind")
  expect clock(tab) is "1.4 s" | "1.5 s"

  phone.press("How to read a wall")
  for _ in 0..20 {
    if phone.holds(tab.bounding_box("Back to the wall")) { break }
    help = tab.bounding_box(css("dialog"))
    tab.finger_down(css("dialog"), 10.0, help.height - 30.0)
    tab.finger_move(css("dialog"), 10.0, 30.0)
    tab.finger_up()
  }

  expect phone.holds(tab.bounding_box("Back to the wall"))
  tab.tap("Back to the wall")

  phone.press("Drill")
  touch(tab, kitchen.phone)
  tab.finger_up()
  use_few_frames(tab)
  wait(9s)
  phone.reach(css(".verdict"))
  expect tab.texts(css(".verdict span")) == ["You found the phone."]
  phone.press("Next room")
  expect tab.texts(css(".job")) == ["House 1, room 3 of 6"]
}

// These lie on both sides of each size at which the styles change.
const short_sides = [320, 447, 448, 600]
const long_sides = [568, 831, 832, 1024]

test "on any screen, either way up, fingers reach every control with the whole wall in view" {
  set_time_limit(32m)
  var phone = Phone(390, 844)
  for short in short_sides {
    for long in long_sides {
      for (width, height) in [(short, long), (long, short)] {
        phone.turn_to(width, height)
        phone.tab.scroll_by(css("canvas"), 0.0, -2000.0)
        expect phone.shows(phone.tab.bounding_box("Eye"))
        controls = phone.tab.bounding_boxes(css("button, input, select"))
        expect controls.all(box => box.x >= 0.0 and box.x + box.width <= phone.width)

        // Every other control lies between the first and the last.
        phone.reach("How to read a wall")
      }
    }
  }
}

test "the page fits a phone" {
  set_time_limit(8m)
  tab = open_house()
  tab.resize(360, 740)
  expect not tab.overflows_horizontally(css("html"))
  expect tab.bounding_box(css("canvas")).width > 340.0
}
