// The sizes that the layout is tried at, and the helpers for measuring it. The tests are in:
// - screens_fit.tests, that no screen scrolls sideways. A new screen belongs in screens.tests.
// - phone_bands.tests, that the bands' labels line up with the gauges.
// - phone_pinned.tests, that the pinned buttons, messages and the picked section keep clear.
import test_tabs { BoundingBox, BrowserTab, css, open_blank_tab }
import server/scenarios { TestClient }
import ./friends { Friends, gather }

// ## Sizes

// Every screen is tried at each of these widths.
pub const screen_widths: List<Int> = [320, 360, 390, 700, 1280]

// The bar is also tried at every tenth width of an upright phone, and at some on their sides.
pub const phone_widths: List<Int> = List.filled_by(19, i => 320 + 10 * i) + [568, 667, 844, 956]

// Widths and heights, for what depends on both.
pub const upright_phones: List<(Int, Int)> = [(320, 568), (320, 700), (360, 740), (390, 800)]
pub const phones_both_ways: List<(Int, Int)> = [(320, 568), (390, 800), (568, 320), (844, 390)]

// ## Setting up

pub const widest_name = "W".repeat(100)

// Ann, Bo and Cy, and then another Bo, someone with the widest name, and Ed.
pub fn gather_six() -> Friends {
  var shed = gather()
  for (handle, name) in [("bo2", "Bo"), ("di", widest_name), ("ed", "Ed")] {
    _ = shed.welcome_as(handle, name)
  }

  shed
}

// Stet's look draws larger text on a touch screen. This has to come before their first page.
pub fn give_touch_screen(person: TestClient) {
  blank = open_blank_tab(browser: person.name)
  blank.add_touch_screen()
  blank.close()
}

pub fn open_on_phone(shed: Friends, person: TestClient, width: Int, height: Int) -> BrowserTab {
  tab = person.open_tab(shed.address())
  tab.resize(width, height)
  tab
}

pub fn pick(tab: BrowserTab, number: Int) { tab.click(css(".section:nth-of-type({number})")) }

// ## Measuring

pub fn right(box: BoundingBox) -> F64 { box.x + box.width }
pub fn bottom(box: BoundingBox) -> F64 { box.y + box.height }

// Half a pixel is allowed for rounding.
pub fn is_between(box: BoundingBox, from: F64, to: F64) -> Bool {
  from - 0.5 <= box.x and right(box) <= to + 0.5
}

pub fn is_on_screen(box: BoundingBox, width: Int, height: Int) -> Bool {
  is_between(box, 0.0, F64(width)) and -0.5 <= box.y and bottom(box) <= F64(height) + 0.5
}

// Whether a section is clear of what's pinned above and below it.
pub fn is_in_full_view(tab: BrowserTab, number: Int) -> Bool {
  section = tab.bounding_box(css(".section:nth-of-type({number})"))
  above = tab.bounding_boxes(css(".shell > header, .bands"))
  section.y >= 0.0
    and above.all(it => section.y >= bottom(it) - 0.5)
    and bottom(section) <= tab.bounding_box(css(".controls")).y + 0.5
}

// Nothing scrolls sideways, no heading, button or score is pushed off the screen, and nothing
// spills out of the site's header. `width` is the tab's.
pub fn check_fits(tab: BrowserTab, width: Int) {
  expect not tab.overflows_horizontally(css("html, dialog"))
  for box in tab.bounding_boxes(css("h1, button, .button, td, .badge, .verdict h2")) {
    expect 0.0 <= box.x and right(box) <= F64(width)
  }

  if tab.count(css(".shell")) == 0 { return }  // This screen has no header.
  header = tab.bounding_box(css(".shell > header"))
  for part in tab.bounding_boxes(css(".shell > header :is(a, button)")) {
    expect is_between(part, header.x, right(header))
    expect header.y <= part.y and bottom(part) <= bottom(header)
  }
}
