import tasks
import test_tabs { css }
import server/scenarios { becomes_true, stored_rows, wait }
import ./bars
import ./friends { at_first_bar, gather, without_cy }
import ./main { play }
import ./membership
import ./standings
import ./workshops

with scenarios

test "someone who is removed loses sight of the workshop, and their code stops working"
    with test_tabs {
  play(() => {
    shed = gather()
    (anns, cys) = (shed.ann.open_tab(shed.address()), shed.cy.open_tab(shed.address()))
    expect not cys.is_visible("Options for Bo")
    anns.click("Options for Cy")
    anns.click("Remove")
    anns.click("Remove Cy")
    expect shed.names() == ["Ann", "Bo"]
    expect becomes_true(5s, () => cys.has_text(css("body"), "You aren't in this workshop."))
    expect shed.cy.send(Server.membership.join(shed.code)) fails e and e.kind is :not_found
    expect shed.cy.send(Server.membership.join(anns.texts(css(".invitation code"))[0])) == shed.id
  })
}

test "an apprentice is removed with no question and no new code, and its name is used again"
    with test_tabs {
  play(() => {
    shed = without_cy()
    tab = shed.ann.open_tab(shed.address())
    for _ in 0..2 { tab.click("Add an apprentice") }
    tab.click("Options for Cinder")
    tab.click("Remove")
    expect tab.count(css("dialog")) == 0 and shed.names() == ["Ann", "Bo", "Flint"]
    tab.click("Add an apprentice")
    expect tab.texts(css(".toolmakers .name")) == ["Ann (you)", "Bo", "Flint", "Cinder"]
    expect tab.texts(css(".invitation code")) == [shed.code]
  })
}

test "the host hands over, and loses the host's buttons" with test_tabs {
  play(() => {
    shed = gather()
    tab = shed.ann.open_tab(shed.address())
    tab.click("Options for Cy")
    tab.click("Make host")
    tab.click("Hand over")
    expect tab.is_visible("Waiting for Cy to start bar 1")
      and not tab.is_visible("Add an apprentice")
    expect shed.ann.send(Server.bars.start(shed.id, 1)) fails e and e.kind is :forbidden
    shed.cy.send(Server.bars.start(shed.id, 1))
  })
}

test "when the host leaves, the next person takes over, and their points stay" with test_tabs {
  play(() => {
    shed = at_first_bar()
    shed.finish_matching([0])
    tab = shed.ann.open_tab(shed.address())
    tab.click("Leave workshop")
    tab.click("Leave")
    expect tab.address() == "/" and tab.count(css(".tile")) == 0
    best = copy shed.bo.send(Server.standings.list(shed.id))[0]
    expect best.name == "Ann" and best.points == 1
    shed.bo.send(Server.bars.start(shed.id, 2))
  })
}

test "the question for leaving says whether the workshop would be deleted" with test_tabs {
  play(() => {
    shed = without_cy()
    shed.ann.send(Server.membership.add_apprentice(shed.id))
    tab = shed.ann.open_tab(shed.address())
    tab.click("Leave workshop")
    expect tab.is_visible(
      "Your points stay in the standings. If the others all leave too, it will be deleted."
    )
    tab.click("Cancel")

    shed.bo.send(Server.departures.leave(shed.id))
    wait(1s)
    tab.click("Leave workshop")
    expect tab.is_visible(
      "You're the last one here, so it will be deleted with all of its bars and contests."
    )
    tab.click("Cancel")
    expect shed.ann.send(Server.workshops.mine()).map(it => it.name) == ["The Shed"]
  })
}

test "a workshop goes when its last person does, whatever apprentices are left" {
  play(() => {
    shed = at_first_bar()
    shed.ann.send(Server.membership.add_apprentice(shed.id))
    shed.abandon(shed.ann)
    expect ["workshops", "bars", "orders"].map(name => Int(stored_rows(name).size)) == [1, 1, 3]
    for member in [copy shed.ann, shed.bo, shed.cy] {
      member.send(Server.departures.leave(shed.id))
    }

    expect shed.bo.send(Server.membership.join(shed.code)) fails e and e.kind is :not_found
    expect ["workshops", "bars", "orders"].all(name => stored_rows(name).is_empty())
  })
}

test "nobody leaves or is removed from a bar that's in play, but an onlooker may go" {
  play(() => {
    var shed = at_first_bar()
    expect shed.bo.send(Server.departures.leave(shed.id)) fails e
      and e.message.starts_with("You're on the bar")
    expect shed.ann.send(Server.departures.remove(shed.id, shed.id_of("Bo"))) fails e
      and e.message.starts_with("They're on the bar")
    shed.welcome("Di").send(Server.departures.leave(shed.id))
    expect shed.names() == ["Ann", "Bo", "Cy"]
  })
}

test "someone who leaves just as a bar starts is either dealt in and kept, or gone" {
  play(() => {
    shed = gather()
    simulate(only: [], () => {
      replies = tasks.map_index(2, i => if i == 0 {
        shed.cy.post_call(Server.departures.leave(shed.id))
      } else {
        shed.ann.post_call(Server.bars.start(shed.id, 1))
      })

      is_kept = replies[0].contains("You're on the bar")
      expected: List<Text> = if is_kept { ["Ann", "Bo", "Cy"] } else { ["Ann", "Bo"] }
      expect shed.names() == expected
      expect shed.seen_by(shed.bo).players.map(player => player.name) == expected
    })
  })
}

test "only the host removes or promotes, and only another member" {
  play(() => {
    shed = gather()
    shed.ann.send(Server.membership.add_apprentice(shed.id))
    (ann_id, bo_id, cinder_id) = (shed.id_of("Ann"), shed.id_of("Bo"), shed.id_of("Cinder"))
    expect shed.bo.send(Server.departures.remove(shed.id, ann_id)) fails e and e.kind is :forbidden
    expect shed.bo.send(Server.departures.hand_over(shed.id, bo_id)) fails e
      and e.kind is :forbidden
    for id in [ann_id, "a-stranger"] {
      expect shed.ann.send(Server.departures.remove(shed.id, id)) fails e and e.kind is :invalid
      expect shed.ann.send(Server.departures.hand_over(shed.id, id)) fails e and e.kind is :invalid
    }

    expect shed.ann.send(Server.departures.hand_over(shed.id, cinder_id)) fails e
      and e.message == "An apprentice can't be the host."
    shed.ann.send(Server.departures.remove(shed.id, cinder_id))
    expect shed.ann.send(Server.workshops.details(shed.id)).code == shed.code
  })
}
