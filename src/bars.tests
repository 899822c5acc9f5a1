import server/scenarios
import ./account { joined }
import ./friends { at_first_bar, gather }
import ./main { play }
import ./bar_views
import ./workshops

with scenarios

test "only the host starts a bar, and only one at a time" {
  play(() => {
    shed = gather()
    expect shed.bo.send(Server.bars.start(shed.id, 1)) fails e
      and e.message == "Only the host can start a bar."
    expect joined("Mal").send(Server.bars.start(shed.id, 1)) fails e and e.kind is :not_found
    expect shed.ann.send(Server.bar_views.latest(shed.id)) is none

    shed.ann.send(Server.bars.start(shed.id, 1))
    for number in [Int.min_value(), 0, 1, 2, 3, Int.max_value()] {
      expect shed.ann.send(Server.bars.start(shed.id, number)) fails e and e.kind is :invalid
    }
  })
}

test "a host can't play alone" {
  play(() => {
    ann = joined("Ann")
    id = ann.send(Server.workshops.open("The Shed"))
    expect ann.send(Server.bars.start(id, 1)) fails e
      and e.message == "A bar needs at least 2 toolmakers."
  })
}

test "each player is sent their own wanted colors, and a latecomer none" {
  play(() => {
    shed = at_first_bar()
    shown = [copy shed.ann, shed.bo, shed.cy, shed.welcome("Di")].map(member => {
      shed.seen_by(member).sections.map(it => if it.wanted is none { "-" } else { "x" }).join("")
    })

    expect shown == ["x--x--", "-x--x-", "--x--x", "------"]
  })
}
