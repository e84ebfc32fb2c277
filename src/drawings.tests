// These measure the drawings, so they run in Chromium.
import test_tabs { BoundingBox, BrowserTab, css }
import server/scenarios { TestClient }
import ./calendar { build_daily }
import ./example { example_line }
import ./main { march, play }
import ./models { add_model, id_of }
import ./orders { ordering }

with scenarios

// What's left of a sheet's width in pixels, with Chromium's usual margins.
const upright_a4 = 718

fn is_within(inner: BoundingBox, outer: BoundingBox) -> Bool {
  outer.x <= inner.x
    and inner.x + inner.width <= outer.x + outer.width
    and outer.y <= inner.y
    and inner.y + inner.height <= outer.y + outer.height
}

// No position is off the page or has to be scrolled to, and each number keeps clear of the next.
fn check_positions(tab: BrowserTab) {
  expect not tab.overflows_horizontally(css("html, .sequence, .position-number"))
  numbers = tab.bounding_boxes(css(".position-number"))
  for i in 1..numbers.size {
    expect not BoundingBox { ..numbers[i - 1], width: numbers[i - 1].width + 2.0 }.overlaps(
      numbers[i]
    )
  }
}

// A day of this many units is full, and its page is being printed.
fn printed_day(units: Int, width: Int) -> BrowserTab {
  planner = example_line()
  build_daily(planner, units, march(2))
  for done in 0..units by 20 {
    _ = planner.send(ordering(id_of(planner, "TF18"), min(20, units - done), 2))
  }

  tab = planner.open_tab("/days/2027-03-02")
  tab.resize(width, 1000)
  tab.set_printing(true)
  tab
}

fn check_printed(tab: BrowserTab, units: Int) {
  own = ".position:not(.neighbor)"
  expect tab.texts(css("{own} .position-number")) == List.filled_by(units, index => "{index + 1}")
  expect tab.texts(css("{own} .fridge")) == List.filled(units, Text("TF18"))
  expect tab.bounding_boxes(css("{own} .mark")).size == units * 4
  check_positions(tab)
}

test "a day of 200 prints every position on A4, with no scroll bar and no numbers that touch"
    with test_tabs {
  play(() => check_printed(printed_day(200, upright_a4), 200))
}
