// A contest of six on a small screen.
import test_tabs { BrowserTab, css, open_blank_tab }
import server/scenarios { TestClient, wait }
import ../share/steel { Move }
import ./bars
import ./friends { Friends, gather }
import ./main { play }
import ./scripted_bars { load_usual_orders, start_next_bar }
import ./scripted_contests { start_contest }

with scenarios, test_tabs

const long_name = "W".repeat(100)

// Ann, Bo and Cy, and then another Bo, someone with the widest name there can be, and Ed.
pub fn gather_six() -> Friends {
  var shed = gather()
  for (handle, name) in [("bo2", "Bo"), ("di", long_name), ("ed", "Ed")] {
    _ = shed.welcome_as(handle, name)
  }

  shed
}

// Stet's look draws larger text on a touch screen. This has to come before their first page.
pub fn give_touch_screen(person: TestClient) {
  blank = open_blank_tab(browser: person.name)
  blank.add_touch_screen()
  blank.close()
}

pub fn anns_phone(shed: Friends, width: Int = 390, height: Int = 800) -> BrowserTab {
  tab = shed.ann.open_tab(shed.address())
  tab.resize(width, height)
  tab
}

pub fn is_in_full_view(tab: BrowserTab, number: Int) -> Bool {
  section = tab.bounding_box(css(".section:nth-of-type({number})"))
  above = tab.bounding_boxes(css(".shell > header, .bands"))
  section.y >= 0.0
    and above.all(it => section.y >= it.y + it.height - 0.5)
    and section.y + section.height <= tab.bounding_box(css(".controls")).y + 0.5
}

test "whichever section is picked stays in full view, clear of the pinned buttons" {
  set_time_limit(3m)
  (width, height) = each((390, 800), (320, 568), (844, 390))
  play(() => {
    shed = gather_six()
    start_contest(shed, 1)
    tab = anns_phone(shed, width: width, height: height)
    for number in [7, 8, 9, 10, 11, 12, 1, 12, 6, 5, 4, 3, 2] {
      tab.click(css(".section:nth-of-type({number})"))
      expect tab.is_visible("Torch section {number}") and is_in_full_view(tab, number)
    }

    for number in 3..=12 {
      tab.press("down")
      expect tab.is_visible("Torch section {number}") and is_in_full_view(tab, number)
    }
  })
}

test "Bow out is in reach at the top of the screen, far from the pinned buttons" {
  set_time_limit(3m)
  (width, height) = each((390, 800), (320, 568), (844, 390))
  play(() => {
    shed = gather_six()
    start_contest(shed, 1)
    tab = anns_phone(shed, width: width, height: height)
    for number in [1, 7, 12] {
      tab.click(css(".section:nth-of-type({number})"))
      button = tab.bounding_box(css("button", text: "Bow out"))
      expect button.y + button.height < tab.bounding_box(css(".bench")).y
      expect tab.bounding_box(css(".controls .row")).y - (button.y + button.height) > 150.0
      expect is_in_full_view(tab, number)
    }

    tab.click("Bow out")
    tab.click("Yes, bow out")
    expect tab.is_visible("Ann bowed out.")
  })
}

test "during play, a contest leaves the bar where it would be without one" {
  set_time_limit(3m)
  play(() => {
    shed = gather_six()
    shed.ann.send(Server.bars.start(shed.id, 1))
    tab = anns_phone(shed)
    usual = tab.bounding_box(css(".steel-bar"))
    tab.close()

    // Ann goes first again on bar 7.
    shed.quench_out()
    start_contest(shed, 2, length: 7)
    for _ in 2..=6 {
      shed.quench_out()
      start_next_bar(shed)
    }

    in_contest = anns_phone(shed)
    expect in_contest.is_visible("Sixth of 7 in the contest")
    expect in_contest.bounding_box(css(".steel-bar")) == usual
    expect in_contest.bounding_box(css(".contest-table")).y > usual.y + usual.height
  })
}

// Everyone gets straw in their left section.
fn finish_with_matches(shed: Friends) {
  shed.take_turns(List.filled_by(6, position => Move.torch(position)))
  shed.quench_out()
}

// `names` is the part of the screen that has to tell the Bos apart.
fn check_screen(tab: BrowserTab, names: Str) {
  wait(1s)
  expect tab.has_text(css(names), "Bo (2)") and tab.has_text(css(names), long_name)
  for width in [1280, 700, 390, 320] {
    tab.resize(width, 800)
    expect not tab.overflows_horizontally(css("html"))
    boxes = tab.bounding_boxes(css("button, .button, td, .badge, .verdict h2"))
    expect boxes.all(it => 0.0 <= it.x <= F64(width) - it.width)
  }
}

test "no screen of a contest scrolls sideways, and each tells the Bos apart" {
  set_time_limit(3m)
  play(() => {
    shed = gather_six()
    start_contest(shed, 1)
    if each(false, true) { give_touch_screen(shed.ann) }
    tab = anns_phone(shed)
    check_screen(tab, ".contest-table")
    finish_with_matches(shed)
    check_screen(tab, ".votes")
    check_screen(tab, ".bench hgroup p:last-child")
    for _ in 2..=3 {
      start_next_bar(shed)
      finish_with_matches(shed)
    }

    check_screen(tab, ".verdict")
    for (path, names) in [("contests", "tbody"), ("contests/1", ".contest-table")] {
      tab.visit("{shed.address()}/{path}")
      check_screen(tab, names)
    }

    tab.click("Bar 3")
    check_screen(tab, ".bench hgroup p:last-child")
  })
}
