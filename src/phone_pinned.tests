// On a phone, Torch and Quench are pinned to the foot of the screen, and messages go below them.
// Nothing may hide those or the picked section.
import test_tabs { BrowserTab, css }
import server/scenarios { becomes_true }
import ./bars
import ./friends { Friends }
import ./main { play }
import ./phone {
  bottom, gather_six, give_touch_screen, is_in_full_view, is_on_screen, open_on_phone,
  phones_both_ways, pick, upright_phones,
}
import ./scripted_bars { start_next_bar }
import ./scripted_contests { start_contest }

with scenarios, test_tabs

// ## The bar and the buttons

test "whichever section is picked stays in full view, clear of the pinned buttons" {
  set_time_limit(3m)
  (width, height) = each(phones_both_ways)
  play(() => {
    shed = gather_six()
    start_contest(shed, 1)
    tab = open_on_phone(shed, shed.ann, width, height)
    for number in [7, 8, 9, 10, 11, 12, 1, 12, 6, 5, 4, 3, 2] {
      pick(tab, number)
      expect tab.is_visible("Torch section {number}") and is_in_full_view(tab, number)
    }

    for number in 3..=12 {
      tab.press("down")
      expect tab.is_visible("Torch section {number}") and is_in_full_view(tab, number)
    }
  })
}

test "Bow out is in reach at the top of the screen, far from the pinned buttons" {
  set_time_limit(3m)
  (width, height) = each(phones_both_ways)
  play(() => {
    shed = gather_six()
    start_contest(shed, 1)
    tab = open_on_phone(shed, shed.ann, width, height)
    for number in [1, 7, 12] {
      pick(tab, number)
      button = tab.bounding_box(css("button", text: "Bow out"))
      expect bottom(button) < tab.bounding_box(css(".bench")).y
      expect tab.bounding_box(css(".controls .row")).y - bottom(button) > 150.0
      expect is_in_full_view(tab, number)
    }

    tab.click("Bow out")
    tab.click("Yes, bow out")
    expect tab.is_visible("Ann bowed out.")
  })
}

test "during play, a contest leaves the bar where it would be without one" {
  set_time_limit(3m)
  play(() => {
    shed = gather_six()
    shed.ann.send(Server.bars.start(shed.id, 1))
    tab = open_on_phone(shed, shed.ann, 390, 800)
    usual = tab.bounding_box(css(".steel-bar"))
    tab.close()

    // Ann goes first again on bar 7.
    shed.quench_out()
    start_contest(shed, 2, length: 7)
    for _ in 2..=6 {
      shed.quench_out()
      start_next_bar(shed)
    }

    in_contest = open_on_phone(shed, shed.ann, 390, 800)
    expect in_contest.is_visible("Sixth of 7 in the contest")
    expect in_contest.bounding_box(css(".steel-bar")) == usual
    expect in_contest.bounding_box(css(".contest-table")).y > bottom(usual)
  })
}

// ## Messages

const refusal = "You're on the bar that's in play. You can leave once it has ended."

fn six_on_a_bar() -> Friends {
  shed = gather_six()
  give_touch_screen(shed.ann)
  shed.ann.send(Server.bars.start(shed.id, 1))
  shed
}

fn try_to_leave(tab: BrowserTab) {
  tab.click("Leave workshop")
  tab.click("Leave")
}

// The messages are on the screen, the buttons are above them, and the section is above those.
fn check_clear(tab: BrowserTab, number: Int, width: Int, height: Int) {
  messages = tab.bounding_boxes(css("#notices, .toast"))
  expect messages.all(it => is_on_screen(it, width, height))
  for button in tab.bounding_boxes(css(".controls button")) {
    expect is_on_screen(button, width, height)
    expect messages.all(it => bottom(button) <= it.y)
  }

  expect is_in_full_view(tab, number)
}

test "after a refusal, she can read it, pick a section and torch it with one tap" {
  set_time_limit(3m)
  (width, height) = each(upright_phones)
  play(() => {
    shed = six_on_a_bar()
    tab = open_on_phone(shed, shed.ann, width, height)
    try_to_leave(tab)
    pick(tab, 7)
    check_clear(tab, 7, width, height)
    expect is_on_screen(tab.bounding_box(css("#notices span", text: refusal)), width, height)
    tab.tap("Torch section 7")
    expect becomes_true(5s, () => shed.heats()[6] == 3)
  })
}

// Each way that the page says something. An outage brings up two messages at once.
type Message = refusal | late_refusal | outage | toast

// Section 7 has been picked.
fn bring_up(message: Message, shed: Friends, tab: BrowserTab) {
  match message {
    :refusal => {
      try_to_leave(tab)
      pick(tab, 7)
    }
    :late_refusal => {
      tab.set_network(:late_request(2s))
      tab.click("Torch section 7")
      shed.move(shed.ann, :torch(0))
      expect becomes_true(10s, () => tab.has_text(css("#notices"), "Play has moved on"))
    }
    :outage => {
      tab.set_network(:offline)
      tab.click("Torch section 7")
      expect becomes_true(2m, () => tab.count(css("#notices p")) >= 2)
    }
    :toast => {
      tab.click("Copy link")
      tab.click("Copy link")
      pick(tab, 7)
    }
  }
}

test "no message covers the buttons or the picked section, whichever of them came first" {
  set_time_limit(3m)
  (width, height) = each(phones_both_ways)
  message = each(Message.all)
  play(() => {
    shed = six_on_a_bar()
    tab = open_on_phone(shed, shed.ann, width, height)
    pick(tab, 7)
    bring_up(message, shed, tab)
    check_clear(tab, 7, width, height)
    newest = tab.bounding_box(css("#notices p:last-child, .toast:last-child"))
    expect is_on_screen(newest, width, height)
    for number in [12, 1, 6] {
      pick(tab, number)
      check_clear(tab, number, width, height)
    }

    for _ in 0..tab.count(css("#notices p")) { tab.click(css("#notices p:last-child button")) }
    expect not tab.is_visible(css("#notices"))
  })
}
