import test_tabs { css }
import server/scenarios { becomes_true, kill, wait }
import ./account { joined }
import ./bars
import ./departures
import ./friends { Friends, gather, without_cy }
import ./main { play }
import ./membership

with scenarios

test "someone alone plays a whole bar against an apprentice" with test_tabs {
  play(() => {
    tab = joined("Ann").open_tab("/")
    tab.type("Workshop name", "Practice")
    tab.click("Open workshop")
    tab.click("Add an apprentice")
    expect tab.texts(css(".toolmakers .name")) == ["Ann (you)", "Cinder"]
    tab.click("Start bar 1")
    for section in [1, 3] {
      expect becomes_true(5s, () => tab.is_visible("Your turn"))
      expect tab.count(css(".secret")) == 2
      tab.click("Section {section}")
      tab.click("Quench section {section}")
      tab.click("Quench anyway")
      expect tab.is_visible("Cinder has the torch")
    }

    expect becomes_true(30s, () => tab.is_visible("Points: Cinder 2, Ann 0"))
  })
}

test "only the host adds apprentices, and only while there's room" {
  play(() => {
    shed = gather()
    adding = Server.membership.add_apprentice(shed.id)
    expect shed.bo.send(adding) fails e and e.message == "Only the host can add an apprentice."
    for _ in 0..3 { shed.ann.send(adding) }
    expect shed.names() == ["Ann", "Bo", "Cy", "Cinder", "Flint", "Rivet"]
    expect shed.ann.send(adding) fails e and e.message.starts_with("This workshop is full.")
  })
}

// It's then Cinder's turn, in the fourth seat.
fn waiting_for_cinder() -> Friends {
  shed = gather()
  shed.ann.send(Server.membership.add_apprentice(shed.id))
  shed.ann.send(Server.bars.start(shed.id, 1))
  shed.take_turns([:torch(0), :torch(0), :torch(0)])
  shed
}

test "an apprentice takes its turn once after a restart, and nobody can take it for them" {
  play(() => {
    shed = waiting_for_cinder()
    expect shed.move(shed.ann, :quench(3)) fails e and e.message == "It isn't your turn."
    kill()
    wait(1h)
    scenarios.start([])
    wait(1m)
    shown = shed.seen_by(shed.ann)
    expect shown.history.map(turn => turn.seat) == [0, 1, 2, 3] and shown.seat == 0
  })
}

test "an apprentice doesn't move on a bar that was scrapped while it thought" {
  play(() => {
    shed = without_cy()
    shed.bo.send(Server.departures.leave(shed.id))
    shed.ann.send(Server.membership.add_apprentice(shed.id))
    shed.ann.send(Server.bars.start(shed.id, 1))
    shed.move(shed.ann, :torch(0))
    shed.ann.send(Server.bars.scrap(shed.id, 1))
    wait(1m)
    expect shed.seen_by(shed.ann).history.size == 1
  })
}
