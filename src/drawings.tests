// These measure the drawings, so they run in Chromium.
import test_tabs { BoundingBox, BrowserTab, css }
import server/scenarios
import ./account { signed_in }
import ./helpers { add_model, build_daily, example_line, id_of, ordering }
import ./main { march, play }

with scenarios

// What's left of a sheet's width in pixels, with Chromium's usual margins.
const upright_a4 = 718

// Those are A4 and Letter both ways up, and A4 with margins of an inch.
const sheets = [upright_a4, 1047, 740, 980, 602]

fn is_within(inner: BoundingBox, outer: BoundingBox) -> Bool {
  outer.x <= inner.x
    and inner.x + inner.width <= outer.x + outer.width
    and outer.y <= inner.y
    and inner.y + inner.height <= outer.y + outer.height
}

// Each number keeps clear of the next.
fn check_numbers(tab: BrowserTab) {
  expect not tab.overflows_horizontally(css("html, .position-number"))
  numbers = tab.bounding_boxes(css(".position-number"))
  for i in 1..numbers.size {
    expect not BoundingBox { ..numbers[i - 1], width: numbers[i - 1].width + 2.0 }.overlaps(
      numbers[i]
    )
  }
}

// A day of this many units is full, and its page is being printed.
fn printed_day(units: Int, width: Int) -> BrowserTab {
  planner = example_line()
  build_daily(planner, units, march(2))
  for done in 0..units by 20 {
    _ = planner.send(ordering(id_of(planner, "TF18"), min(20, units - done), 2))
  }

  tab = planner.open_tab("/days/2027-03-02")
  tab.resize(width, 1000)
  tab.set_printing(true)
  tab
}

fn check_printed(tab: BrowserTab, units: Int) {
  own = ".position:not(.neighbor)"
  expect tab.texts(css("{own} .position-number")) == List.filled_by(units, index => "{index + 1}")
  expect tab.texts(css("{own} .fridge")) == List.filled(units, Text("TF18"))
  expect tab.bounding_boxes(css("{own} .mark")).size == units * 4
  expect not tab.overflows_horizontally(css(".sequence"))
  check_numbers(tab)
}

test "a day of 200 prints every position on A4, with no scroll bar and no numbers that touch"
    with test_tabs {
  play(() => check_printed(printed_day(200, upright_a4), 200))
}

// These are the lengths at which a row is fullest, or the numbers get another digit.
test "a day of any length prints whole on any sheet" with test_tabs {
  set_time_limit(120s)
  units = each(1, 26, 36, 62, 99, 100, 134, 500)
  play(() => {
    tab = printed_day(units, upright_a4)
    for width in sheets {
      tab.resize(width, 1000)
      check_printed(tab, units)
    }
  })
}

// These tests don't split a page into sheets, which is when Chromium prints a scroll bar.
test "a printed drawing isn't a box that scrolls, even where it doesn't fit" with test_tabs {
  play(() => {
    tab = printed_day(200, 300)
    expect tab.overflows_horizontally(css(".sequence")) and tab.overflows_horizontally(css(".day"))
  })
}

test "the numbers keep clear of each other on a screen too, where a row may scroll" with test_tabs {
  play(() => {
    tab = printed_day(each(26, 134), upright_a4)
    tab.set_printing(false)
    for width in [320, 390, 700, 1200] {
      tab.resize(width, 800)
      check_numbers(tab)

      // Otherwise the lanes' names would scroll away before the row's end.
      expect not tab.overflows_horizontally(css(".belt"))
    }
  })
}

// ## Codes

// Each code is inside its unit, below the freezer door.
fn check_codes(tab: BrowserTab, codes: [Text]) {
  expect tab.texts(css(".sequence .fridge")) == codes
  units = tab.bounding_boxes(css(".sequence .fridge"))
  for i, code in tab.bounding_boxes(css(".sequence .fridge span")) {
    door = BoundingBox { ..units[i], y: units[i].y + 12.0, height: units[i].height - 12.0 }
    expect is_within(code, door) and code.width >= 11.0
  }
}

// Orders one of each, and checks them on each of these pages, at each size and in print.
fn check_everywhere(codes: [Text], addresses: [Str]) {
  planner = example_line()
  for code in codes {
    _ = planner.send(ordering(add_model(planner, code, []), 1, 2))
  }

  tab = planner.open_tab("/")
  for address in addresses {
    tab.visit(address)
    for (width, is_printing) in [(1200, false), (390, false), (upright_a4, true)] {
      tab.resize(width, 800)
      tab.set_printing(is_printing)
      check_codes(tab, codes)
    }
  }
}

test "codes that differ only in their first letter are shown whole" with test_tabs {
  set_time_limit(120s)
  play(
    () => check_everywhere(
      ["GWM28W", "CWM28W", "WM28W", "WWWWWW"],
      ["/days/2027-03-02", "/", "/orders/1001", "/orders/1002", "/orders/1003", "/orders/1004"],
    )
  )
}

// The widest and tallest characters of several kinds. The last is the widest in Unicode.
const characters: List<Text> = ["W", "m", "@", "%", "Å", "Щ", "Ǆ", "—", "冷", "🧊", "ﷺ", "⸻", "﷽"]

test "so is a code of any length and in any characters, and its marks stay by their names"
    with test_tabs {
  set_time_limit(120s)
  length = each(1, 3, 6)
  play(() => {
    check_everywhere(characters.map(it => it.repeat(length)), ["/days/2027-03-02", "/"])

    tab = signed_in("admin").open_tab("/orders/1001")
    names = tab.bounding_boxes(css(".lane-name"))
    for i, mark in tab.bounding_boxes(css(".sequence .mark")) {
      name = names[i % names.size]
      expect name.y <= mark.y and mark.y + mark.height <= name.y + name.height
    }
  })
}
