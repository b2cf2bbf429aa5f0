// These read the picture against the legend, as a player would, and compare that with a wall that's
// warmed here in the test.
import test_tabs { BrowserTab, TestColor, css, wait }
import ./bench { run_from_sweep }
import ./grid { Spot, center_of, columns, rows, spot_at, spot_under, spots_near }
import ./places { hallway }
import ./player {
  choose_palette, chosen_palette, color, degrees, look, middle_of, open_house, point,
}
import ./puzzle { Puzzle }
import ./things { wall_with }

with test_tabs

// The hallway's face in degrees, in this shot of the film of an even sweep.
fn true_degrees(shot: Int) -> List<F64> {
  var wall = wall_with(Puzzle(1, :hallway).things)
  run_from_sweep(edit wall, shot * 3 + 1)

  // A degree takes 8,000 units of heat in plaster.
  wall.heat[..columns * rows].map(units => 18.0 + F64(units) / 8000.0)
}

// The legend's colors from the coolest to the warmest, with eight steps from each swatch to the
// next.
fn legend_of(tab: BrowserTab) -> List<List<F64>> {
  swatches = List.filled_by(tab.count(css(".legend rect")), step => {
    fill = tab.attribute(css(".legend rect[x='{step}']"), "fill") else panic("it has no fill")
    fill.replace("rgb(", "").replace(")", "").words().list().filter_map(word => word.to_float())
  })

  List.filled_by((swatches.size - 1) * 8 + 1, step => {
    (below, above, part) = (swatches[step / 8], swatches[step.ceil_div(8)], F64(step % 8) / 8.0)
    List.filled_by(3, channel => below[channel] * (1.0 - part) + above[channel] * part)
  })
}

fn mismatch(swatch: [F64], seen: TestColor) -> F64 {
  (swatch[0] - F64(seen.r)).abs()
    + (swatch[1] - F64(seen.g)).abs()
    + (swatch[2] - F64(seen.b)).abs()
}

// A pixel isn't just at a spot's center, and the legend's ends are rounded to a tenth of a degree.
// So a reading is good to a fiftieth of the scale, and that rounding.
fn expect_true_picture(tab: BrowserTab, legend: [List<F64>], truth: [F64], spots: [Spot]) {
  look(tab)
  (low, high) = (degrees(tab, ".coolest"), degrees(tab, ".warmest"))
  steps = List.filled_by(legend.size, step => step)
  for spot in spots {
    seen = color(tab, center_of(spot))
    nearest = steps.min_by(step => mismatch(legend[step], seen)) else panic("there's no legend")
    expect mismatch(legend[nearest], seen) < 6.0
    shown = low + (high - low) * F64(nearest) / F64(legend.size - 1)
    expect (shown - truth[spot]).abs() < (high - low) / 50.0 + 0.05
  }
}

test "in each palette, a spot's color read against the legend is its true temperature" {
  set_time_limit(32m)
  tab = open_house()
  tab.click("Even sweep")
  wait(6s)
  hollow = spot_under(middle_of(:hollow)) else panic("the hollow is off the wall")
  across = List.filled_by(columns / 2, step => spot_at(step * 2, hollow / columns))
  down = List.filled_by(rows / 2, step => spot_at(hollow % columns, step * 2))
  corners = [spot_at(0, 0), spot_at(95, 0), spot_at(0, 59), spot_at(95, 59)]
  (halfway, cooling) = (true_degrees(10), true_degrees(50))

  expect chosen_palette(tab) == Palette.iron
  for palette in Palette.all {
    choose_palette(tab, palette)
    legend = legend_of(tab)

    // Halfway through the sweep, one row runs through the whole scale.
    tab.type("Rewind", "10")
    expect_true_picture(tab, legend, halfway, across + corners)
    tab.type("Rewind", "50")
    expect_true_picture(tab, legend, cooling, across + down + corners)
  }
}

test "a close look is true to its own legend, and so is the probe" {
  set_time_limit(8m)
  tab = open_house()
  tab.click("Even sweep")
  wait(6s)
  tab.type("Rewind", "50")
  tab.click("Close look")
  phone = spot_under(middle_of(:phone)) else panic("the phone is off the wall")
  point(tab, center_of(phone))
  truth = true_degrees(50)
  expect (degrees(tab, ".probe text") - truth[phone]).abs() < 0.06
  expect degrees(tab, ".warmest") < (truth.max() else 0.0) - 5.0
  nearby = spots_near(center_of(phone), 10).filter(spot => spot % 5 == 0)
  expect_true_picture(tab, legend_of(tab), truth, nearby)
}

test "a close look's legend says so if its last color also stands for spots beyond it" {
  set_time_limit(8m)
  tab = open_house()
  tab.click("Even sweep")
  wait(6s)
  tab.click("Close look")

  // The pipe is cooler than this bare plaster, and the hollow is warmer.
  point(tab, hallway.plaster)
  expect tab.has_text(css(".coolest"), "≤") and tab.has_text(css(".warmest"), "≥")
  point(tab, middle_of(:hollow))
  expect not tab.has_text(css(".warmest"), "≥")
  tab.click("Close look")
  expect not tab.has_text(css(".coolest"), "≤") and not tab.has_text(css(".warmest"), "≥")
}
