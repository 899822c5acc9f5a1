// How a workshop's pages tell apart people who have the same name.
import test_tabs { css }
import server/scenarios { TestClient, becomes_true, kill, start, wait }
import ./account { joined, joined_as }
import ./bar_views
import ./bars
import ./departures
import ./friends { Friends, ann_alone, without_cy }
import ./main { play }
import ./membership
import ./phone { widest_name }
import ./screens { tour_contest }
import ./workshops

with scenarios, test_tabs

// Ann, Bo, another Bo, You, a person called Cinder and the apprentice are on bar 1, in that order.
fn among_namesakes() -> Friends {
  var shed = without_cy()
  for (handle, name) in [("bo2", "Bo"), ("you", "You"), ("ci", "Cinder")] {
    _ = shed.welcome_as(handle, name)
  }

  shed.ann.send(Server.membership.add_apprentice(shed.id))
  shed.ann.send(Server.bars.start(shed.id, 1))
  shed
}

const others: List<Text> = ["Bo", "Bo (2)", "You (2)", "Cinder", "Cinder (2)"]

test "the member list, the bar, the log and the invitation tell namesakes apart alike" {
  play(() => {
    shed = among_namesakes()
    shed.take_turns([:torch(3), :torch(2), :torch(1)])
    tab = shed.ann.open_tab(shed.address())
    expect tab.texts(css(".toolmakers .name")) == ["Ann (you)"] + others
    expect tab.texts(css(".owner"))
      == List.filled_by(12, i => "{i + 1} {if i % 6 == 0 { "You" } else { others[i % 6 - 1] }}")
    expect tab.texts(css(".moves span")) == [
      "Bo (2) torched Bo's section 2",
      "Bo torched Bo (2)'s section 3",
      "You torched You (2)'s section 4",
    ]
    expect tab.is_visible("You (2) has the torch")
    expect tab.texts(css(".toolmakers .avatar")) == ["A", "B", "B", "Y", "C", "C"]

    tab.visit("/")
    expect tab.texts(css(".tile p")) == ["Ann, {others.join(", ")}", "You (2) has the torch"]
    tab.visit("/join/{shed.code}")
    expect tab.texts(css("main li div")) == ["Ann"] + others
  })
}

test "the standings and the replay still tell two Bos apart after either has left" {
  play(() => {
    shed = among_namesakes()
    shed.quench_out()
    bos = [copy shed.bo, copy shed.newcomers[0]]
    bos[each(0, 1)].send(Server.departures.leave(shed.id))

    tab = shed.ann.open_tab(shed.address())
    expect tab.texts(css(".standings td")).chunks(6).map(row => copy row[1]).sorted()
      == (["Ann (you)"] + others).sorted()
    tab.click("Bar 1")
    expect tab.texts(css(".owner"))[..3] == ["1 You", "2 Bo", "3 Bo (2)"]
    tab.type("Moves shown", "3")
    expect tab.is_visible("Move 3 of {tab.count(css(".moves li"))}: Bo (2) quenched section 3.")
  })
}

test "each screen of a contest tells the Bos apart" {
  play(() => tour_contest(false, (tab, names) => {
    expect tab.has_text(css(names), "Bo (2)") and tab.has_text(css(names), widest_name)
  }))
}

test "someone who has left counts as a namesake just if they're on a bar, in that workshop" {
  play(() => {
    var shed = without_cy()
    shed.ann.send(Server.bars.start(shed.id, 1))
    shed.abandon(shed.ann)
    _ = shed.cy.send(Server.membership.join(shed.code))
    for leaver in [copy shed.bo, copy shed.cy] { leaver.send(Server.departures.leave(shed.id)) }
    (second_bo, _) = (shed.welcome_as("bo2", " BO "), shed.welcome_as("cy2", "Cy"))
    _ = second_bo.send(Server.workshops.open("Bo's Garage"))
    expect second_bo.open_tab("/").texts(css(".tile p.muted")) == ["BO", "Ann, BO (2), Cy"]
  })
}

test "a number stays in sight when its name is cut short" {
  play(() => {
    var shed = without_cy()
    for handle in ["di", "ed"] { _ = shed.welcome_as(handle, "Wilhelmina ".repeat(9)) }
    shed.ann.send(Server.bars.start(shed.id, 1))
    tab = shed.ann.open_tab(shed.address())
    tab.resize(each(390, 1280), 800)
    owner = tab.bounding_box(css(".section:nth-of-type(4) .owner"))
    number = tab.bounding_box(css(".section:nth-of-type(4) .owner span", text: "(2)"))
    expect owner.x < number.x and number.x + number.width <= owner.x + owner.width + 0.5
  })
}

test "a character that isn't drawn doesn't let anyone pass for another, or for You" {
  play(() => {
    var shed = without_cy()
    for i, name in ["Bo\u{2800}", "Bo\u{fffc}", "Bo\u{fff9}", "You\u{2800}"] {
      _ = shed.welcome_as("new{i}", name)
    }

    shown: List<Text> = [
      "Bo",
      "Bo\u{2800} (2)",
      "Bo\u{fffc} (3)",
      "Bo\u{fff9} (4)",
      "You\u{2800} (2)",
    ]
    tab = shed.ann.open_tab(shed.address())
    expect tab.texts(css(".toolmakers .name"))[1..] == shown
    tab.click("Start bar 1")
    expect tab.texts(css(".owner"))[1..6] == List.filled_by(5, i => "{i + 2} {shown[i]}")
  })
}

fn own_label(shed: Friends, person: TestClient) -> Text? {
  person.send(Server.workshops.details(shed.id)).toolmakers.first_where(it => it.is_you)?.name
}

test "two Bos keep their labels, though the later one is seated first" {
  third = each("Cy", "Cinder")
  play(() => {
    var shed = ann_alone()
    bring_in(shed, third)
    for number in 1..=2 {
      shed.ann.send(Server.bars.start(shed.id, number))
      shed.quench_out()
    }

    if third == "Cy" {
      shed.cy.send(Server.departures.leave(shed.id))
    } else {
      shed.ann.send(Server.departures.remove(shed.id, shed.id_of("Cinder")))
    }

    _ = shed.bo.send(Server.membership.join(shed.code))
    bring_in(shed, third)
    second_bo = shed.welcome_as("bo2", "Bo")
    expect own_label(shed, shed.bo) == "Bo" and own_label(shed, second_bo) == "Bo (2)"

    shed.ann.send(Server.bars.start(shed.id, 3))
    for step in ["start", "finish", "restart", "leave", "rejoin"] {
      match step {
        "finish" => shed.quench_out()
        "restart" => {
          kill()
          start([])
        }
        "leave" => shed.bo.send(Server.departures.leave(shed.id))
        "rejoin" => _ = shed.bo.send(Server.membership.join(shed.code))
        else => {}
      }

      players = second_bo.send(Server.bar_views.numbered(shed.id, 3)).players
      expect players.map(it => it.name) == ["Bo (2)", "Ann", "Bo", third] and players[0].is_you
    }

    expect own_label(shed, shed.bo) == "Bo" and own_label(shed, second_bo) == "Bo (2)"
  })
}

fn bring_in(shed: Friends, third: Str) {
  if third == "Cy" {
    _ = shed.cy.send(Server.membership.join(shed.code))
  } else {
    shed.ann.send(Server.membership.add_apprentice(shed.id))
  }
}

type Visitor = Int where 0 <= it < 6

// Before each bar, five visitors in turn join if they're out, or leave if they're in.
test "starting a bar never changes what anyone is called" (rounds: [[Visitor; 5]; 4]) {
  set_time_limit(2m)
  play(() => {
    shed = without_cy()
    var bos: List<TestClient> = [copy shed.bo], number = 0
    for i in 0..5 { bos.push(joined_as("bo{i}", "Bo")) }
    for visitors in rounds {
      for visitor in visitors {
        if bos[visitor].send(Server.workshops.mine()).is_empty() {
          if shed.names().size < 6 { _ = bos[visitor].send(Server.membership.join(shed.code)) }
        } else {
          bos[visitor].send(Server.departures.leave(shed.id))
        }
      }

      before = shed.names()
      if before.size < 2 { continue }
      number += 1
      shed.ann.send(Server.bars.start(shed.id, number))
      expect shed.names() == before
      shed.abandon(shed.ann)
    }
  })
}
