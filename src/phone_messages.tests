// On a phone, a message and the pinned buttons both want the foot of the screen.
import test_tabs { BrowserTab, css }
import server/scenarios { becomes_true, wait }
import ./bars
import ./friends { Friends, gather }
import ./main { play }
import ./narrow_screens { is_on_screen }
import ./phone { anns_phone, fill, is_in_full_view }

with scenarios, test_tabs

const refusal = "You're on the bar that's in play. You can leave once it has ended."

fn six_on_a_bar() -> Friends {
  shed = gather()
  _ = fill(shed)
  shed.ann.send(Server.bars.start(shed.id, 1))
  shed
}

fn try_to_leave(tab: BrowserTab) {
  tab.click("Leave workshop")
  tab.click("Leave")
}

fn pick(tab: BrowserTab, number: Int) { tab.click(css(".section:nth-of-type({number})")) }

// The messages are on the screen, the buttons are above them, and the section is above those.
fn check_clear(tab: BrowserTab, number: Int, width: Int, height: Int) {
  messages = tab.bounding_boxes(css("#notices, .toast"))
  expect messages.all(it => is_on_screen(it, width, height))
  for button in tab.bounding_boxes(css(".controls button")) {
    expect is_on_screen(button, width, height)
    expect messages.all(it => button.y + button.height <= it.y)
  }

  expect is_in_full_view(tab, number)
}

test "after a refusal, she can read it, pick a section and torch it with one tap" {
  set_time_limit(3m)
  (width, height) = each((390, 800), (320, 568))
  play(() => {
    shed = six_on_a_bar()
    tab = anns_phone(shed, width: width, height: height)
    try_to_leave(tab)
    pick(tab, 7)
    check_clear(tab, 7, width, height)
    expect is_on_screen(tab.bounding_box(css("#notices span", text: refusal)), width, height)
    tab.tap("Torch section 7")
    expect becomes_true(5s, () => shed.heats()[6] == 3)
  })
}
