import test_tabs { css, open_tab }
import server/scenarios { becomes_true }
import ./account { join_by_form, joined }
import ./departures
import ./friends { at_first_bar, gather }
import ./main { play }
import ./membership

test "the first screen lists your own workshops, newest first" with scenarios, test_tabs {
  play(() => {
    _ = joined("bo").send(Server.workshops.open("Bo's Garage"))
    tab = open_tab("/")
    join_by_form(tab, "ann")
    expect tab.count(css(".tile")) == 0
    for name in ["The Shed", "Friday Forge"] {
      tab.visit("/")
      tab.type("Workshop name", name)
      tab.click("Open workshop")
    }

    tab.visit("/")
    expect tab.texts(css(".tile h3")) == ["Friday Forge", "The Shed"]
  })
}

test "a workshop needs a name" with scenarios, test_tabs {
  play(() => {
    tab = joined("ann").open_tab("/")
    tab.type("Workshop name", " ")
    tab.click("Open workshop")
    expect tab.is_visible("Enter a name of up to 40 characters.")
  })
}

test "a person can be in 100 workshops, and has to leave one to open or join another"
    with scenarios {
  play(() => {
    (shed, di) = (gather(), joined("Di"))
    (opening, joining) = (Server.workshops.open("Di's Den"), Server.membership.join(shed.code))
    ids = List.filled_by(100, _ => di.send(opening))
    for call in [copy opening, copy joining] {
      expect di.send(call) fails e and e.message.starts_with("You're in 100 workshops")
    }

    di.send(Server.departures.leave(ids[0]))
    expect di.send(joining) == shed.id
    expect di.send(joining) == shed.id  // Her own invitation still leads there.
    expect di.send(Server.workshops.mine()).size == 100
    _ = shed.ann.send(opening)
  })
}

test "each workshop's card says who is in it, and whose turn it is" with scenarios, test_tabs {
  play(() => {
    shed = at_first_bar()
    _ = shed.bo.send(Server.workshops.open("Bo's Garage"))
    tab = shed.bo.open_tab("/")
    expect tab.texts(css(".tile p")) == ["Bo", "No bar in play", "Ann, Bo, Cy", "Ann has the torch"]
    shed.take_turns([:torch(0)])
    expect becomes_true(5s, () => tab.is_visible("Your turn"))
    expect tab.count(css(".miniature i")) == 6 and tab.count(css(".miniature .temper-straw")) == 1
  })
}

test "a visitor and a player can both read the rules" with scenarios, test_tabs {
  play(() => {
    (visitors, anns) = (open_tab("/", browser: "phone"), joined("ann").open_tab("/"))
    anns.click("Rules")
    for tab in [visitors, anns] {
      expect tab.texts(css(".posted li"))
        == ["Bare 0–2", "Straw 3–5", "Brown 6–8", "Purple 9–11", "Blue 12–14", "Gray 15+"]
    }
  })
}
