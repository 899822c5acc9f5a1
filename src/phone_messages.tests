// On a phone, a message and the pinned buttons both want the foot of the screen.
import test_tabs { BrowserTab, css }
import server/scenarios { becomes_true, wait }
import ./bars
import ./friends { Friends, gather }
import ./main { play }
import ./narrow_screens { is_on_screen }
import ./phone { anns_phone, gather_six, give_touch_screen, is_in_full_view }

with scenarios, test_tabs

const refusal = "You're on the bar that's in play. You can leave once it has ended."

fn six_on_a_bar() -> Friends {
  shed = gather_six()
  give_touch_screen(shed.ann)
  shed.ann.send(Server.bars.start(shed.id, 1))
  shed
}

fn try_to_leave(tab: BrowserTab) {
  tab.click("Leave workshop")
  tab.click("Leave")
}

fn pick(tab: BrowserTab, number: Int) { tab.click(css(".section:nth-of-type({number})")) }

// The messages are on the screen, the buttons are above them, and the section is above those.
fn check_clear(tab: BrowserTab, number: Int, width: Int, height: Int) {
  messages = tab.bounding_boxes(css("#notices, .toast"))
  expect messages.all(it => is_on_screen(it, width, height))
  for button in tab.bounding_boxes(css(".controls button")) {
    expect is_on_screen(button, width, height)
    expect messages.all(it => button.y + button.height <= it.y)
  }

  expect is_in_full_view(tab, number)
}

test "after a refusal, she can read it, pick a section and torch it with one tap" {
  set_time_limit(3m)
  (width, height) = each((390, 800), (320, 568))
  play(() => {
    shed = six_on_a_bar()
    tab = anns_phone(shed, width: width, height: height)
    try_to_leave(tab)
    pick(tab, 7)
    check_clear(tab, 7, width, height)
    expect is_on_screen(tab.bounding_box(css("#notices span", text: refusal)), width, height)
    tab.tap("Torch section 7")
    expect becomes_true(5s, () => shed.heats()[6] == 3)
  })
}

// Each way that the page says something. An outage brings up two messages at once.
type Message = refusal | late_refusal | outage | toast

// Section 7 has been picked.
fn bring_up(message: Message, shed: Friends, tab: BrowserTab) {
  match message {
    :refusal => {
      try_to_leave(tab)
      pick(tab, 7)
    }
    :late_refusal => {
      tab.set_network(:late_request(2s))
      tab.click("Torch section 7")
      shed.move(shed.ann, :torch(0))
      expect becomes_true(10s, () => tab.has_text(css("#notices"), "Play has moved on"))
    }
    :outage => {
      tab.set_network(:offline)
      tab.click("Torch section 7")
      expect becomes_true(2m, () => tab.count(css("#notices p")) >= 2)
    }
    :toast => {
      tab.click("Copy link")
      tab.click("Copy link")
      pick(tab, 7)
    }
  }
}

test "no message covers the buttons or the picked section, whichever of them came first" {
  set_time_limit(3m)
  (width, height) = each((320, 568), (390, 800), (568, 320), (844, 390))
  message = each(Message.all)
  play(() => {
    shed = six_on_a_bar()
    tab = anns_phone(shed, width: width, height: height)
    pick(tab, 7)
    bring_up(message, shed, tab)
    check_clear(tab, 7, width, height)
    newest = tab.bounding_box(css("#notices p:last-child, .toast:last-child"))
    expect is_on_screen(newest, width, height)
    for number in [12, 1, 6] {
      pick(tab, number)
      check_clear(tab, number, width, height)
    }

    for _ in 0..tab.count(css("#notices p")) { tab.click(css("#notices p:last-child button")) }
    expect not tab.is_visible(css("#notices"))
  })
}
