import tasks
import test_tabs { css, open_tab }
import server/scenarios { anonymous, becomes_true }
import ./account { join_by_form, joined }
import ./bars
import ./departures
import ./friends { gather, without_cy }
import ./main { play }
import ./workshops

with scenarios

test "a copied link takes a new friend through signing up, and into the workshop" with test_tabs {
  play(() => {
    shed = gather()
    anns = shed.ann.open_tab(shed.address())
    anns.click("Copy link")
    link = anns.copied() else ""
    expect link.starts_with("http") and link.ends_with("/join/{shed.code}")

    dis = open_tab("/join/{shed.code}", browser: "phone")
    expect dis.has_text(css("main"), "A friend has invited you.")
    join_by_form(dis, "Di")
    expect dis.is_visible("You're invited to Ann's workshop.")
    expect dis.texts(css("main li div")) == ["Ann", "Bo", "Cy"]
    dis.click("Join workshop")
    expect dis.address() == shed.address()
    expect dis.texts(css(".toolmakers .name")) == ["Ann", "Bo", "Cy", "Di (you)"]
    expect becomes_true(5s, () => anns.is_visible("Toolmakers 4 of 6"))
  })
}

test "a code can be typed loosely, and a wrong one is explained" with test_tabs {
  play(() => {
    shed = gather()
    tab = joined("Di").open_tab("/")
    tab.type("Invitation code", "AAAA-AAAA")
    tab.click("Join workshop")
    expect tab.has_text(css("main"), "No workshop has that code.")
    tab.type("Invitation code", shed.code.lower_ascii().replace("-", " "))
    tab.click("Join workshop")
    expect tab.address() == shed.address()
  })
}

test "a code or a link works after a mail or a chat app has changed it" {
  play(() => {
    (shed, di) = (gather(), joined("Di"))
    pasted: Text = each(
      shed.code.replace("-", "–"),
      "{shed.code}\u{a0}",
      "https://app.example/join/{shed.code}/",
      "https://app.example/join/{shed.code}?fbclid=IwAR2",
    )

    expect di.send(Server.membership.join(pasted)) == shed.id
  })
}

test "a huge code is turned away unread, and a long link isn't" {
  play(() => {
    (shed, di) = (gather(), joined("Di"))
    expect di.post_call(Server.membership.join("a/".repeat(50_000))).status() == 413
    link: Text = "https://app.example/join/{shed.code}?from={"x".repeat(8_000)}"
    expect di.send(Server.membership.join(link)) == shed.id
  })
}

// At this pace it takes about six months to find any one of a thousand workshops.
test "one account can only guess about 50 codes a second, and doesn't hold up the others" {
  play(() => {
    (shed, mal, di) = (gather(), joined("Mal"), joined("Di"))
    started_at = Clock.now()
    is_looking = each(true, false)
    replies = tasks.map_index(1000, i => if is_looking {
      mal.post_call(Server.membership.invitation("AAAA-{i}"))
    } else {
      mal.post_call(Server.membership.join("AAAA-{i}"))
    })

    answered = replies.count(reply => reply.status() == 404)
    expect 250 <= answered <= 251 + (Clock.now() - started_at).ms() / 20
    expect replies.count(reply => reply.status() == 429) == 1000 - answered
    expect di.send(Server.membership.join(shed.code)) == shed.id
  })
}

test "the host changes the code during a bar, to keep out someone who has left" with test_tabs {
  play(() => {
    shed = gather()
    shed.cy.send(Server.departures.leave(shed.id))
    shed.ann.send(Server.bars.start(shed.id, 1))
    shed.take_turns([:torch(0)])
    changing = Server.membership.change_code(shed.id)
    expect shed.bo.send(changing) fails e
      and e.message == "Only the host can change the invitation code."
    expect shed.cy.send(changing) fails e and e.kind is :not_found

    (anns, bos) = (shed.ann.open_tab(shed.address()), shed.bo.open_tab(shed.address()))
    expect not bos.is_visible("Change code") and bos.is_visible(shed.code)
    anns.click("Change code")
    anns.click("Change it")
    code = copy anns.texts(css(".invitation code"))[0]
    expect code != shed.code and becomes_true(5s, () => bos.is_visible(code))

    answers = [copy shed.code, "AAAA-AAAA"].map(tried => {
      reply = shed.cy.post_call(Server.membership.join(tried))
      (reply.status(), reply.body, shed.cy.open_tab("/join/{tried}").texts(css("main")))
    })

    expect answers[0] == answers[1] and answers[0].0 == 404

    shed.take_turns([:torch(1)])
    expect shed.heats() == [4, 4, 1, 0]
    expect joined("Di").send(Server.membership.join(code)) == shed.id
    expect shed.names() == ["Ann", "Bo", "Di"]
  })
}

test "the code can be changed in a full workshop, and its members see the new one" with test_tabs {
  play(() => {
    shed = gather()
    for _ in 0..3 { shed.ann.send(Server.membership.add_apprentice(shed.id)) }
    tab = shed.ann.open_tab(shed.address())
    expect not tab.is_visible("Add an apprentice")
    tab.click("Change code")
    tab.click("Change it")
    code = shed.bo.send(Server.workshops.details(shed.id)).code
    expect code != shed.code and shed.bo.open_tab(shed.address()).is_visible(code)
  })
}

test "joining twice takes one place" {
  play(() => {
    shed = gather()
    expect shed.bo.send(Server.membership.join(shed.code)) == shed.id
    expect shed.names() == ["Ann", "Bo", "Cy"]
  })
}

test "the invitation link takes someone who is a member already to the workshop" with test_tabs {
  play(() => {
    shed = without_cy()
    tab = shed.bo.open_tab("/join/{shed.code}")
    expect not tab.is_visible("Join workshop")
    tab.click("Go to the workshop")
    expect tab.address() == shed.address()
    expect tab.texts(css(".toolmakers .name")) == ["Ann", "Bo (you)"]
  })
}

test "five people race for three places, and the other two are told that it's full" {
  play(() => {
    shed = gather()
    racers = ["Di", "Ed", "Flo", "Gus", "Hal"].map(name => joined(name))
    joining = Server.membership.join(shed.code)
    replies = tasks.map_index(racers.size, i => racers[i].post_call(joining))
    expect replies.count(reply => reply.status() == 200) == 3
    expect replies.count(reply => reply.contains("This workshop is full.")) == 2
    expect shed.names().size == 6
  })
}

test "a stranger can't look into a workshop, and a visitor can't use its code" {
  play(() => {
    shed = gather()
    expect joined("Mal").send(Server.workshops.details(shed.id)) fails e and e.kind is :not_found
    expect anonymous().send(Server.membership.join(shed.code)) fails e and e.kind is :signed_out
  })
}
