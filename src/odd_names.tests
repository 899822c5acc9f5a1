// No name may break a page.
import test_tabs { BrowserTab, css }
import server/scenarios { wait }
import ../share/steel { Move }
import ./account { joined_as, signed_in }
import ./bars
import ./friends { without_cy }
import ./main { play }
import ./phone { give_touch_screen }
import ./workshops

with scenarios, test_tabs

// Returns Ann's page, once someone with this name has held the torch for 90 seconds.
fn waiting_for(name: Str) -> BrowserTab {
  var shed = without_cy()
  _ = shed.welcome_as("di", name)
  shed.ann.send(Server.bars.start(shed.id, 1))
  shed.take_turns([:torch(0), :torch(0)])
  wait(90s)
  shed.ann.open_tab(shed.address())
}

test "the Skip button fits on a phone, however long the name on it" {
  play(() => {
    tab = waiting_for(
      each("W".repeat(100), "Wilhelmina".repeat(9) + " Wanda Wu!", "Wanda Wu! ".repeat(10))
    )
    tab.resize(390, 800)
    skip = tab.bounding_box(css("button", showing: "Skip"))
    expect skip.x >= 0.0 and skip.x + skip.width <= 390.0
    expect not tab.overflows_horizontally(css("html"))
  })
}

test "a name doesn't reverse the words after it" {
  play(() => {
    expect waiting_for("Di\u{202e}").texts(css(".bench h2")) == ["Di has the torch"]
  })
}

// Two people and their workshop have this name. `check` gets each screen and question that shows
// it.
fn tour(name: Str, is_touch: Bool = false, check: fn(BrowserTab)) {
  (host, guest) = (joined_as("di", name), joined_as("ed", name))
  admin = signed_in("admin")
  if is_touch {
    for person in [copy host, copy guest, copy admin] { give_touch_screen(person) }
  }

  id = host.send(Server.workshops.open(name.first_chars(40)))
  (address, code) = ("/workshops/{id}", host.send(Server.workshops.details(id)).code)
  guests = guest.open_tab("/join/{code}")
  check(guests)
  guests.click("Join workshop")
  check(guests)

  hosts = host.open_tab(address)
  for choice in ["Remove", "Make host"] {
    hosts.click(css(".toolmakers li button[aria-haspopup]"))
    hosts.click(choice)
    check(hosts)
    hosts.click("Cancel")
  }

  hosts.click("Leave workshop")
  check(hosts)
  hosts.close()

  host.send(Server.bars.start(id, 1))
  wait(90s)
  for screen in [copy address, "/"] {
    guests.visit(screen)
    check(guests)
  }

  guests.close()
  for turn, move in [Move.skip, :torch(0), :quench(0), :quench(1), :quench(2), :quench(3)] {
    mover = if turn is 2 | 4 { host } else { guest }
    mover.send(Server.bars.play(id, 1, turn, move))
  }

  for screen in [copy address, "{address}/bars/1"] { check(guest.open_tab(screen)) }
  host.send(Server.bars.start(id, 2))
  host.send(Server.bars.bow_out(id, 2))
  check(guest.open_tab(address))
  check(admin.open_tab("/people"))
}

test "no name makes any screen scroll sideways, or pushes a button or a score off it" {
  set_time_limit(3m)

  // The last is all one letter to a browser, which has nowhere to break it.
  name = each("W".repeat(100), "Wanda Wu! ".repeat(10), "\u{915}" + "\u{93e}".repeat(99))
  play(() => tour(name, is_touch: each(false, true), tab => {
    for width in [320, 390, 700, 1280] {
      tab.resize(width, 800)
      expect not tab.overflows_horizontally(css("html, dialog"))
      expect tab.bounding_boxes(css("button, td")).all(it => 0.0 <= it.x <= F64(width) - it.width)
    }
  }))
}

// Whether nothing in this text can change the direction of what's around it. Right-to-left letters
// would, unless they're between U+2068 and U+2069 with no end of a paragraph there.
fn keeps_its_direction(text: Str) -> Bool {
  var is_isolated = false
  for char in text.chars {
    match char {
      '\u{2068}' if not is_isolated => is_isolated = true
      '\u{2069}' if is_isolated => is_isolated = false
      '\u{202a}'..='\u{202e}' | '\u{2066}'..='\u{2069}' => return false
      '\u{1c}'..='\u{1e}' | '\u{85}' | '\u{2029}' if is_isolated => return false
      '\u{5d0}'..='\u{6ff}' | '\u{200f}' if not is_isolated => return false
      else => {}
    }
  }

  not is_isolated
}

test "no name changes the direction of the text around it, on any screen" {
  name = each(
    "Di\u{202e}",
    "\u{2069}\u{2067}Di\u{202b}",
    "Di\u{200f}",
    "\u{5e9}\u{5e8}\u{5d4}",
    "\u{639}\u{2069}\u{2029}\u{644}\u{85}\u{64a}",
  )

  play(() => tour(name, tab => {
    lines = tab.texts(css("h1, h2, h3, p, button, td, .list div, .owner, .moves li, .wide-only"))
    expect (lines + [tab.title()]).filter(line => not keeps_its_direction(line)) == []
  }))
}
