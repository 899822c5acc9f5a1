// Replacing a host who has been lost.
import tasks
import test_tabs { css }
import server/scenarios { becomes_true, kill, start, wait }
import ./account { joined }
import ./bars
import ./departures
import ./friends { Friends, at_first_bar, gather, without_cy }
import ./main { play }
import ./membership
import ./standings
import ./workshops

with scenarios, test_tabs

const day = 24h
const too_soon = "You can only take over once the latest bar has gone 7 days without a change."

fn host_of(shed: Friends) -> Text? {
  shed.bo.send(Server.workshops.details(shed.id)).toolmakers.first_where(it => it.is_host)?.name
}

test "after 7 days, a player of the last bar takes over, and nothing else changes" {
  play(() => {
    shed = without_cy()
    shed.ann.send(Server.bars.start(shed.id, 1))
    shed.quench_out()
    ended_at = Clock.now()
    _ = shed.cy.send(Server.membership.join(shed.code))
    (taking_over, listing) = (Server.departures.take_over(shed.id), Server.standings.list(shed.id))
    standings_before = shed.bo.send(listing)

    wait(ended_at + day * 7 - 1s - Clock.now())
    expect shed.bo.send(taking_over) fails e and e.message == too_soon
    kill()
    start([])
    wait(1s)
    expect shed.cy.send(taking_over) fails e
      and e.message == "Only someone who was dealt into the latest bar can take over."
    expect joined("Mal").send(taking_over) fails e and e.kind is :not_found
    shed.bo.send(taking_over)
    expect host_of(shed) == "Bo" and shed.names() == ["Ann", "Bo", "Cy"]
    expect shed.bo.send(Server.workshops.details(shed.id)).code == shed.code
    expect shed.bo.send(listing) == standings_before

    expect shed.ann.send(Server.bars.start(shed.id, 2)) fails e and e.kind is :forbidden
    shed.bo.send(Server.bars.start(shed.id, 2))
    expect shed.ann.send(taking_over) fails e and e.message == too_soon
  })
}

test "the page offers a takeover when it's due, and the new host can scrap but not pry" {
  play(() => {
    shed = without_cy()
    shed.ann.send(Server.bars.start(shed.id, 1))
    _ = shed.cy.send(Server.membership.join(shed.code))
    wait(day * 7 - 10s)
    [anns, bos, cys] = [copy shed.ann, copy shed.bo, copy shed.cy].map(
      it => it.open_tab(shed.address())
    ) else panic("there are three")
    expect not bos.is_visible("Take over as host")
    wait(13s)
    expect not anns.is_visible("Take over as host") and not cys.is_visible("Take over as host")
    bos.click("Take over as host")
    expect not bos.is_visible("Take over as host") and bos.count(css(".secret")) == 2
    expect becomes_true(5s, () => anns.is_visible("Take over as host"))

    bos.click("Scrap bar")
    bos.click("Scrap it")
    expect bos.is_visible("Start bar 2") and bos.count(css(".secret")) == 2
    expect becomes_true(5s, () => not anns.is_visible("Take over as host"))
  })
}

test "a move, a skip or a scrap starts the 7 days again" {
  play(() => {
    shed = at_first_bar()
    shed.take_turns([:torch(0)])
    wait(day * 6)
    match each(0, 1, 2) {
      0 => shed.move(shed.bo, :torch(0))
      1 => shed.move(shed.cy, :skip)
      else => shed.ann.send(Server.bars.scrap(shed.id, 1))
    }

    wait(day)
    expect shed.bo.send(Server.departures.take_over(shed.id)) fails e and e.message == too_soon
    wait(day * 6)
    shed.bo.send(Server.departures.take_over(shed.id))
  })
}

test "the old host can take the job back, and a second press changes nothing" {
  play(() => {
    shed = at_first_bar()
    wait(day * 7)
    for _ in 0..2 { shed.bo.send(Server.departures.take_over(shed.id)) }
    expect host_of(shed) == "Bo"
    shed.ann.send(Server.departures.take_over(shed.id))
    expect host_of(shed) == "Ann"
  })
}

test "nobody takes over before the first bar, or after they've left" {
  play(() => {
    shed = gather()
    taking_over = Server.departures.take_over(shed.id)
    wait(day * 8)
    expect shed.bo.send(taking_over) fails e
      and e.message == "Nobody can take over before the first bar."

    shed.ann.send(Server.bars.start(shed.id, 1))
    shed.abandon(shed.ann)
    shed.cy.send(Server.departures.leave(shed.id))
    wait(day * 8)
    expect shed.cy.send(taking_over) fails e and e.kind is :not_found
  })
}

test "when the host starts a bar just as someone takes over, only one of them succeeds" {
  play(() => {
    shed = at_first_bar()
    shed.abandon(shed.ann)
    wait(day * 7)
    simulate(only: [], () => {
      replies = tasks.map_index(2, i => if i == 0 {
        shed.ann.post_call(Server.bars.start(shed.id, 2))
      } else {
        shed.bo.post_call(Server.departures.take_over(shed.id))
      })

      if shed.seen_by(shed.bo).number == 2 {
        expect replies[1].contains(too_soon) and host_of(shed) == "Ann"
      } else {
        expect replies[0].contains("Only the host can start a bar.") and host_of(shed) == "Bo"
      }
    })
  })
}
