// The posted bands fit across a phone, and line up with the gauges.
import test_tabs { BrowserTab, css }
import server/scenarios { anonymous }
import ../share/steel { Move }
import ./bars
import ./friends { Friends }
import ./main { play }
import ./phone {
  bottom, check_fits, gather_six, give_touch_screen, is_between, is_in_full_view, is_on_screen,
  open_on_phone, phone_widths, pick, right, upright_phones,
}
import ./scripted_bars { load_usual_orders }

with scenarios, test_tabs

// Each band's name and heats are over its own notches on every gauge, and clear of the next band's.
fn check_bands(tab: BrowserTab, width: Int) {
  words = tab.bounding_boxes(css(".bands .band > span"))
  expect words.size == 12 and words.all(it => is_between(it, 0.0, F64(width)) and it.height >= 12.0)
  for i, notches in tab.bounding_boxes(css(".section .band")) {
    expect words.chunk(i % 6, 2).all(it => is_between(it, notches.x, right(notches)))
  }

  for i in 2..12 { expect words[i].x - right(words[i - 2]) >= 3.0 }
}

// Six are on a bar, and it's the first turn of Ed, who is the last. Each wants purple on their
// right.
fn at_eds_turn() -> Friends {
  shed = gather_six()
  load_usual_orders()
  shed.ann.send(Server.bars.start(shed.id, 1))
  shed.take_turns(List.filled_by(5, position => Move.quench(position)))
  shed
}

test "a purple target is under the purple label, in play, once it's finished and in the replay" {
  set_time_limit(3m)
  (width, height) = each(upright_phones)
  play(() => {
    shed = at_eds_turn()
    ed = shed.everyone()[5]
    if each(false, true) { give_touch_screen(ed) }
    tab = open_on_phone(shed, ed, width, height)
    pick(tab, 12)
    target = tab.bounding_box(css(".aimed .goal"))
    expect is_between(tab.bounding_box(css(".bands .temper-purple")), target.x, right(target))
    check_bands(tab, width)
    check_fits(tab, width)
    (header, bands) = (tab.bounding_box(css(".shell > header")), tab.bounding_box(css(".bands")))
    expect is_on_screen(bands, width, height) and bands.y >= bottom(header) - 0.5
    for verb in ["Quench", "Torch"] {
      expect is_on_screen(tab.bounding_box("{verb} section 12"), width, height)
    }

    expect is_in_full_view(tab, 12)

    shed.quench_out()
    for screen in [shed.address(), "{shed.address()}/bars/1"] {
      tab.visit(screen)
      expect tab.is_visible("Nobody matched a color")
      check_bands(tab, width)
      check_fits(tab, width)
    }
  })
}

test "at any width of phone, the bands and the buttons fit the bench" {
  set_time_limit(3m)
  play(() => {
    shed = at_eds_turn()
    ed = shed.everyone()[5]
    if each(false, true) { give_touch_screen(ed) }
    tab = ed.open_tab(shed.address())
    pick(tab, 12)
    for width in phone_widths {
      tab.resize(width, 700)
      check_bands(tab, width)
      check_fits(tab, width)
      expect not tab.overflows_horizontally(css(".bench, .controls, .controls button"))
    }
  })
}

test "the bands on the rules page are clear of one another" {
  set_time_limit(3m)
  play(() => {
    visitor = anonymous()
    if each(false, true) { give_touch_screen(visitor) }
    tab = visitor.open_tab("/rules")
    tab.resize(each(320, 360), 700)
    expect not tab.overflows_horizontally(css(".posted, .posted li"))
    names = tab.bounding_boxes(css(".posted b"))
    for i in 1..6 { expect names[i].x - right(names[i - 1]) >= 6.0 }
  })
}
