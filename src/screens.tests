// Three tours, which between them open every screen and hand it to `check`. Add a new screen to the
// one that suits it, and screens_fit.tests then tries it at each width.
import test_tabs { BrowserTab, css }
import server/scenarios { anonymous, wait }
import ../share/steel { Move }
import ./account { joined_as, signed_in }
import ./bars
import ./friends { without_cy }
import ./phone { gather_six, give_touch_screen }
import ./scripted_bars { start_next_bar }
import ./scripted_contests { start_contest }
import ./workshops

// The screens that show nothing of a workshop.
pub fn tour_outside(is_touch: Bool, check: fn(BrowserTab)) {
  for (person, screens) in [
    (anonymous(), ["/", "/rules", "/forgot-password", "/reset"]),
    (signed_in("admin"), ["/", "/rules", "/account", "/nowhere"]),
  ] {
    if is_touch { give_touch_screen(person) }
    for screen in screens {
      tab = person.open_tab(screen)
      check(tab)
      tab.close()
    }
  }
}

// The screens and questions that show a name. Two people and their workshop have this one.
pub fn tour_workshop(name: Str, is_touch: Bool, check: fn(BrowserTab)) {
  (host, guest) = (joined_as("di", name), joined_as("ed", name))
  admin = signed_in("admin")
  if is_touch {
    for person in [copy host, copy guest, copy admin] { give_touch_screen(person) }
  }

  id = host.send(Server.workshops.open(name.first_chars(40)))
  (address, code) = ("/workshops/{id}", host.send(Server.workshops.details(id)).code)
  guests = guest.open_tab("/join/{code}")
  check(guests)
  guests.click("Join workshop")
  check(guests)

  hosts = host.open_tab(address)
  for choice in ["Remove", "Make host"] {
    hosts.click(css(".toolmakers li button[aria-haspopup]"))
    hosts.click(choice)
    check(hosts)
    hosts.click("Cancel")
  }

  hosts.click("Leave workshop")
  check(hosts)
  hosts.close()

  host.send(Server.bars.start(id, 1))
  wait(90s)
  for screen in [copy address, "/"] {
    guests.visit(screen)
    check(guests)
  }

  guests.close()
  for turn, move in [Move.skip, :torch(0), :quench(0), :quench(1), :quench(2), :quench(3)] {
    mover = if turn is 2 | 4 { host } else { guest }
    mover.send(Server.bars.play(id, 1, turn, move))
  }

  for screen in [copy address, "{address}/bars/1"] { check(guest.open_tab(screen)) }
  host.send(Server.bars.start(id, 2))
  host.send(Server.bars.bow_out(id, 2))
  check(guest.open_tab(address))
  check(admin.open_tab("/people"))
}

// The screens of a contest of six. `check` also gets the part of each that names the players.
pub fn tour_contest(is_touch: Bool, check: fn(BrowserTab, Str)) {
  shed = gather_six()
  start_contest(shed, 1)
  if is_touch { give_touch_screen(shed.ann) }
  tab = shed.ann.open_tab(shed.address())
  check(tab, ".contest-table")

  for number in 1..=3 {
    if number > 1 { start_next_bar(shed) }

    // Everyone gets straw in their left section.
    shed.take_turns(List.filled_by(6, position => Move.torch(position)))
    shed.quench_out()
    wait(1s)
    if number == 1 {
      check(tab, ".votes")
      check(tab, ".bench hgroup p:last-child")
    }
  }

  check(tab, ".verdict")
  for (path, names) in [("contests", "tbody"), ("contests/1", ".contest-table")] {
    tab.visit("{shed.address()}/{path}")
    check(tab, names)
  }

  tab.click("Bar 3")
  check(tab, ".bench hgroup p:last-child")
}

// Returns Ann's page, once someone with this name has held the torch for 90 seconds.
pub fn waiting_for(name: Str) -> BrowserTab {
  var shed = without_cy()
  _ = shed.welcome_as("di", name)
  shed.ann.send(Server.bars.start(shed.id, 1))
  shed.take_turns([:torch(0), :torch(0)])
  wait(90s)
  shed.ann.open_tab(shed.address())
}
