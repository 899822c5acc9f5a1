// What has to fit across a phone, from 320 pixels wide.
import test_tabs { BoundingBox, BrowserTab, css }
import server/scenarios { TestClient, anonymous }
import ../share/steel { Move }
import ./account { signed_in }
import ./bars
import ./friends { Friends, gather }
import ./main { play }
import ./phone { gather_six, give_touch_screen, is_in_full_view }
import ./scripted_bars { load_usual_orders }

with scenarios, test_tabs

fn right(box: BoundingBox) -> F64 { box.x + box.width }
fn bottom(box: BoundingBox) -> F64 { box.y + box.height }

// Half a pixel is allowed for rounding.
fn is_between(box: BoundingBox, from: F64, to: F64) -> Bool {
  from - 0.5 <= box.x and right(box) <= to + 0.5
}

pub fn is_on_screen(box: BoundingBox, width: Int, height: Int) -> Bool {
  is_between(box, 0.0, F64(width)) and -0.5 <= box.y and bottom(box) <= F64(height) + 0.5
}

// Each band's name and heats are over its own notches on every gauge, and clear of the next band's.
fn check_bands(tab: BrowserTab, width: Int) {
  words = tab.bounding_boxes(css(".bands .band > span"))
  expect words.size == 12 and words.all(it => is_between(it, 0.0, F64(width)) and it.height >= 12.0)
  for i, notches in tab.bounding_boxes(css(".section .band")) {
    expect words.chunk(i % 6, 2).all(it => is_between(it, notches.x, right(notches)))
  }

  for i in 2..12 { expect words[i].x - right(words[i - 2]) >= 3.0 }
}

fn check_frame(tab: BrowserTab) {
  expect not tab.overflows_horizontally(css("html"))
  header = tab.bounding_box(css(".shell > header"))
  for part in tab.bounding_boxes(css(".shell > header :is(a, button)")) {
    expect is_between(part, header.x, right(header))
    expect header.y <= part.y and bottom(part) <= bottom(header)
  }
}

// Six are on a bar, and it's the first turn of Ed, who is the last. Each wants purple on their
// right.
fn at_eds_turn() -> Friends {
  shed = gather_six()
  load_usual_orders()
  shed.ann.send(Server.bars.start(shed.id, 1))
  shed.take_turns(List.filled_by(5, position => Move.quench(position)))
  shed
}

test "a purple target is under the purple label, in play, once it's finished and in the replay" {
  set_time_limit(3m)
  (width, height) = each((320, 568), (320, 700), (360, 740), (390, 800))
  play(() => {
    shed = at_eds_turn()
    ed = shed.everyone()[5]
    if each(false, true) { give_touch_screen(ed) }
    tab = ed.open_tab(shed.address())
    tab.resize(width, height)
    tab.click(css(".section:nth-of-type(12)"))
    target = tab.bounding_box(css(".aimed .goal"))
    expect is_between(tab.bounding_box(css(".bands .temper-purple")), target.x, right(target))
    check_bands(tab, width)
    check_frame(tab)
    (header, bands) = (tab.bounding_box(css(".shell > header")), tab.bounding_box(css(".bands")))
    expect is_on_screen(bands, width, height) and bands.y >= bottom(header) - 0.5
    for verb in ["Quench", "Torch"] {
      expect is_on_screen(tab.bounding_box("{verb} section 12"), width, height)
    }

    expect is_in_full_view(tab, 12)

    shed.quench_out()
    for screen in [shed.address(), "{shed.address()}/bars/1"] {
      tab.visit(screen)
      expect tab.is_visible("Nobody matched a color")
      check_bands(tab, width)
      check_frame(tab)
    }
  })
}

// Every tenth width of a phone that's upright, and then some on their sides.
const widths: List<Int> = List.filled_by(19, i => 320 + 10 * i) + [568, 667, 844, 956]

test "at any width of phone, the bands and the buttons fit the bench" {
  set_time_limit(3m)
  play(() => {
    shed = at_eds_turn()
    ed = shed.everyone()[5]
    if each(false, true) { give_touch_screen(ed) }
    tab = ed.open_tab(shed.address())
    tab.click(css(".section:nth-of-type(12)"))
    for width in widths {
      tab.resize(width, 700)
      check_bands(tab, width)
      check_frame(tab)
      expect not tab.overflows_horizontally(css(".bench, .controls, .controls button"))
    }
  })
}

// odd_names.tests and phone.tests do the same for the screens that show a workshop or a contest.
test "no other screen scrolls sideways" {
  set_time_limit(3m)
  is_touch = each(false, true)
  play(() => {
    for (person, screens) in [
      (anonymous(), ["/", "/rules", "/forgot-password", "/reset"]),
      (signed_in("admin"), ["/", "/rules", "/account", "/nowhere"]),
    ] {
      if is_touch { give_touch_screen(person) }
      for screen in screens {
        tab = person.open_tab(screen)
        for width in [320, 360, 390] {
          tab.resize(width, 700)
          expect not tab.overflows_horizontally(css("html"))
        }

        tab.close()
      }
    }
  })
}

test "the bands on the rules page are clear of one another" {
  set_time_limit(3m)
  play(() => {
    visitor = anonymous()
    if each(false, true) { give_touch_screen(visitor) }
    tab = visitor.open_tab("/rules")
    tab.resize(each(320, 360), 700)
    expect not tab.overflows_horizontally(css(".posted, .posted li"))
    names = tab.bounding_boxes(css(".posted b"))
    for i in 1..6 { expect names[i].x - right(names[i - 1]) >= 6.0 }
  })
}
