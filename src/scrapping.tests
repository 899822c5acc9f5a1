// When the host may scrap a bar, and when their page offers it.
import tasks
import test_tabs { css, role }
import server/scenarios { becomes_true, wait }
import ./bars
import ./departures
import ./friends { Friends, without_cy }
import ./main { play }
import ./membership
import ./scripted_bars { at_usual_bar }

with scenarios, test_tabs

const reason = "You can only scrap a bar once someone else has held the torch for 90 seconds."

test "the host can't wipe out a rival's match, even by sitting on the torch" {
  play(() => {
    shed = at_usual_bar()
    scrap = Server.bars.scrap(shed.id, 1)
    expect shed.ann.send(scrap) fails e and e.message == reason
    shed.take_turns([:torch(1), :quench(1)])
    expect shed.heats() == [1, 3, 1, 0]
    expect shed.ann.send(scrap) fails e and e.message == reason

    tab = shed.ann.open_tab(shed.address())
    wait(5m)
    expect shed.ann.send(scrap) fails e and e.message == reason
    expect not tab.is_visible("Scrap bar")
    shed.take_turns([:quench(0), :quench(3), :quench(2)])
    expect becomes_true(5s, () => tab.is_visible("Points: Bo 1, Ann 0"))
  })
}

test "a scrap is offered and accepted once someone else has held the torch for 90 seconds" {
  play(() => {
    shed = at_usual_bar()
    tab = shed.ann.open_tab(shed.address())
    shed.take_turns([:torch(0)])
    moved_at = Clock.now()
    wait(89s)
    expect not tab.is_visible("Scrap bar")
    expect shed.ann.send(Server.bars.scrap(shed.id, 1)) fails e and e.message == reason

    wait(moved_at + 90s + 100ms - Clock.now())
    tab.click("Scrap bar")
    tab.click("Scrap it")
    expect tab.is_visible("Nobody scores, and the wanted colors stay secret.")
    expect tab.count(css(".secret")) == 2
  })
}

test "a scrap is refused if the slow player moves while the host is confirming it" {
  play(() => {
    shed = at_usual_bar()
    shed.take_turns([:torch(0)])
    wait(90s)
    tab = shed.ann.open_tab(shed.address())
    tab.click("Scrap bar")
    has_answered = each(true, false)
    if has_answered {
      tab.set_network(:late_request(2s))
      tab.click("Scrap it")
    }

    // If her page hears of the move first, it withdraws the question.
    shed.take_turns([:torch(1)])
    wait(5s)
    told = if has_answered { reason } else { "This page changed before you could answer" }
    expect tab.has_text(css("body"), told)
    expect not tab.is_visible(role(:button, "Scrap bar")) and not tab.is_visible("Scrap it")
    expect shed.seen_by(shed.bo).status == :in_play
  })
}

test "when a slow player moves just as the host scraps, only one of them succeeds" {
  play(() => {
    shed = at_usual_bar()
    shed.take_turns([:torch(0)])
    wait(90s)
    simulate(only: [], () => {
      replies = tasks.map_index(2, i => if i == 0 {
        shed.ann.post_call(Server.bars.scrap(shed.id, 1))
      } else {
        shed.bo.post_call(Server.bars.play(shed.id, 1, 1, :torch(1)))
      })

      shown = shed.seen_by(shed.bo)
      if shown.status == :scrapped {
        expect replies[1].contains("This bar has ended.") and shown.history.size == 1
      } else {
        expect replies[0].contains(reason) and shown.history.size == 2
      }
    })
  })
}

// Ann plays against two apprentices, and Cy watches.
fn ann_against_apprentices() -> Friends {
  shed = without_cy()
  shed.bo.send(Server.departures.leave(shed.id))
  for _ in 0..2 { shed.ann.send(Server.membership.add_apprentice(shed.id)) }
  shed.ann.send(Server.bars.start(shed.id, 1))
  _ = shed.cy.send(Server.membership.join(shed.code))
  shed
}

test "a bar with only the host and apprentices can be scrapped at once, whoever is watching" {
  play(() => {
    shed = ann_against_apprentices()
    (anns, cys) = (shed.ann.open_tab(shed.address()), shed.cy.open_tab(shed.address()))
    expect not cys.is_visible("Scrap bar")
    anns.click("Scrap bar")
    anns.click("Scrap it")
    expect becomes_true(5s, () => cys.is_visible("The host scrapped this bar"))
  })
}

test "an onlooker who is made host has to wait for the person who is playing" {
  play(() => {
    shed = ann_against_apprentices()
    shed.ann.send(Server.departures.hand_over(shed.id, shed.id_of("Cy")))
    expect shed.cy.send(Server.bars.scrap(shed.id, 1)) fails e and e.message == reason
    wait(90s)
    shed.cy.send(Server.bars.scrap(shed.id, 1))
  })
}
