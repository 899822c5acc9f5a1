// The bar as each person sees it on their page.
import test_tabs { css }
import server/scenarios { becomes_true, wait }
import ../share/steel { Move }
import ./account { joined }
import ./friends { at_first_bar, gather, quench_all }
import ./main { play }
import ./workshops

with scenarios, test_tabs

test "the host starts a bar, and it appears for everyone" {
  play(() => {
    shed = gather()
    (anns, bos) = (shed.ann.open_tab(shed.address()), shed.bo.open_tab(shed.address()))
    expect bos.is_visible("Waiting for Ann to start bar 1") and not bos.is_visible("Start bar 1")
    anns.click("Start bar 1")
    expect anns.is_visible("Your turn") and anns.is_visible("Bar 1, round 1 of 10")
    expect becomes_true(5s, () => bos.is_visible("Ann has the torch"))
    expect bos.texts(css(".owner")) == ["1 Ann", "2 You", "3 Cy", "4 Ann", "5 You", "6 Cy"]
  })
}

test "a host who is alone is told to invite someone" {
  play(() => {
    ann = joined("Ann")
    tab = ann.open_tab("/workshops/{ann.send(Server.workshops.open("The Shed"))}")
    expect tab.is_disabled("Start bar 1") and tab.has_text(css(".bench"), "It takes two")
  })
}

test "the bar shows the posted bands, and each section's heat and color" {
  play(() => {
    shed = at_first_bar()
    shed.take_turns([:torch(1), :torch(1), :torch(2), :quench(0), :torch(0)])
    tab = shed.cy.open_tab(shed.address())
    expect tab.texts(css(".bands .band"))
      == ["Bare 0–2", "Straw 3–5", "Brown 6–8", "Purple 9–11", "Blue 12–14", "Gray 15+"]
    expect tab.texts(css(".steel"))
      == ["2 Bare quenched", "8 Brown", "5 Straw", "1 Bare", "0 Bare", "0 Bare"]
    expect tab.count(css(".section:nth-of-type(2) .reached")) == 8
    expect tab.count(css(".section:nth-of-type(2) .temper-brown .reached")) == 3
    expect tab.is_visible("Bar 1, round 2 of 10")
    expect tab.texts(css(".moves small")) == ["Round 2", "Round 2", "Round 1", "Round 1", "Round 1"]
  })
}

test "a player sees the two colors that they want, and the rest are secret" {
  play(() => {
    shed = at_first_bar()
    wanted = shed.seen_by(shed.bo).sections.filter_map(section => section.wanted)
    tab = shed.bo.open_tab(shed.address())
    (first, second) = ("Wants {wanted[0].label}", "Wants {wanted[1].label}")
    expect tab.texts(css(".wanted")) == ["Secret", first, "Secret", "Secret", second, "Secret"]
    expect tab.is_visible(
      "You want {wanted[0].name} in section 2, and {wanted[1].name} in section 5."
    )
    expect tab.count(css(".goal")) == 2
    expect tab.count(css(".section:nth-of-type(5) .goal.temper-{wanted[1].name}")) == 1
  })
}

test "a player sees what a torch would do, and then everyone sees it done" {
  play(() => {
    shed = at_first_bar()
    (anns, bos) = (shed.ann.open_tab(shed.address()), shed.bo.open_tab(shed.address()))
    expect anns.title() == "Your turn · The Shed" and bos.title() == "The Shed"
    anns.click("Section 2")
    expect anns.texts(css(".forecast li"))
      == ["Section 1: 0 → 1 bare", "Section 2: 0 → 3 straw", "Section 3: 0 → 1 bare"]
    expect anns.count(css(".coming")) == 5 and not anns.is_visible("Quench section 2")
    bos.click("Section 2")
    expect bos.is_disabled("Torch section 2") and bos.is_disabled("Quench section 2")

    anns.click("Torch section 2")
    expect shed.heats() == [1, 3, 1, 0, 0, 0] and anns.count(css(".coming")) == 0
    expect becomes_true(5s, () => bos.is_visible("Ann torched your section 2."))
    bos.click("Torch section 2")
    expect becomes_true(5s, () => anns.is_visible("Cy has the torch"))
    expect anns.texts(css(".moves span"))
      == ["Bo torched their own section 2", "You torched Bo's section 2"]
  })
}

test "a match is ticked, a torch past it is warned of, and it's quenched with no question" {
  play(() => {
    shed = at_first_bar()
    shed.heat_to_wanted(0)
    while shed.seen_by(shed.ann).seat != 0 { shed.take_turns([:torch(5)]) }
    tab = shed.ann.open_tab(shed.address())
    tab.click("Section 1")
    expect tab.count(css(".matched")) == 1
      and tab.texts(css(".forecast strong")) == ["(past your color)"]
    tab.click("Quench section 1")
    expect tab.is_visible("You quenched section 1.") and tab.count(css(".matched")) == 1
  })
}

test "the forecast says when a torch would reach your color, or do nothing" {
  play(() => {
    shed = at_first_bar()
    wanted = shed.seen_by(shed.bo).sections[4].wanted else panic("it's his own")
    shed.take_turns([:quench(0), :quench(1)] + List.filled(wanted.coolest / 3 - 1, Move.torch(4)))
    tab = shed.bo.open_tab(shed.address())
    tab.click("Section 5")
    expect tab.texts(css(".forecast strong")) == ["(your color)"]
    tab.click("Section 1")
    expect tab.is_visible("A torch there would change nothing.")
  })
}

test "a color that has been overshot is marked as missed" {
  play(() => {
    shed = at_first_bar()
    shed.heat_to_wanted(0)
    tab = shed.ann.open_tab(shed.address())
    expect tab.count(css(".missed")) == 0
    shed.take_turns([:torch(0)])
    expect becomes_true(5s, () => tab.count(css(".section:first-of-type .missed")) == 1)
  })
}

test "quenching at the wrong color asks first" {
  play(() => {
    shed = at_first_bar()
    tab = shed.ann.open_tab(shed.address())
    tab.click("Section 4")
    tab.click("Quench section 4")
    expect tab.is_visible("Quench it at bare?")
    tab.click("Cancel")
    expect shed.seen_by(shed.ann).history.is_empty()
    tab.click("Quench section 4")
    tab.click("Quench anyway")
    expect tab.texts(css(".steel"))[3] == "0 Bare quenched" and tab.count(css(".missed")) == 1
  })
}

test "a quench that's confirmed a round late isn't played on the new turn" {
  play(() => {
    shed = at_first_bar()
    tab = shed.ann.open_tab(shed.address())
    tab.click("Section 1")
    tab.click("Quench section 1")
    wait(90s)
    shed.move(shed.bo, :skip)
    shed.take_turns([:torch(1), :torch(1)])
    wait(5s)
    tab.click("Quench anyway")
    expect tab.has_text(css("body"), "Play has moved on") and tab.count(css(".quenched")) == 0
  })
}

test "a bar can be played with the keyboard, and the same section picked turn after turn" {
  play(() => {
    shed = at_first_bar()
    tab = shed.ann.open_tab(shed.address())
    for _ in 0..2 {
      expect becomes_true(5s, () => tab.is_visible("Your turn"))
      tab.press_in("Section 2", "space")
      tab.press_in("Torch section 2", "enter")
      shed.take_turns([:torch(5), :torch(5)])
    }

    expect shed.heats() == [2, 6, 2, 0, 4, 12]
  })
}

test "a torch is played once, whatever the network does" {
  play(() => {
    shed = at_first_bar()
    tab = shed.ann.open_tab(shed.address())
    tab.click("Section 1")
    tab.set_network(each(:lost_request(1), :lost_reply(1), :repeat(5s)))
    tab.click("Torch section 1")
    wait(45s)
    expect shed.heats() == [3, 1, 0, 0, 0, 0] and tab.is_visible("Bo has the torch")
    expect not tab.has_text(css("body"), "Play has moved on")
  })
}

test "a player whose move is overtaken by a skip is told so" {
  play(() => {
    shed = at_first_bar()
    wait(30s)
    (anns, bos) = (shed.ann.open_tab(shed.address()), shed.bo.open_tab(shed.address()))
    wait(55s)
    expect not bos.is_visible("Skip Ann's turn")
    wait(6s)
    expect not anns.is_visible("Skip Ann's turn")

    anns.click("Section 1")
    anns.set_network(:late_request(2s))
    anns.click("Torch section 1")
    bos.click("Skip Ann's turn")
    expect becomes_true(5s, () => anns.has_text(css("body"), "Play has moved on"))
    expect anns.is_visible("Your turn was skipped.") and shed.heats().sum() == 0
    expect not anns.is_visible("Skip Bo's turn")
  })
}

test "those who have no more turns are told why, and have nothing to press" {
  play(() => {
    var shed = at_first_bar()
    shed.take_turns(quench_all[..4])
    (anns, dis) = (shed.ann.open_tab(shed.address()), shed.welcome("Di").open_tab(shed.address()))
    expect anns.has_text(css(".bench"), "Both of your sections are quenched or gray")
    expect dis.has_text(css(".bench"), "You're watching this bar")
    expect anns.count(css(".bench input")) == 0 and dis.count(css(".bench input")) == 0
  })
}

test "the host scraps a bar, and starts another" {
  play(() => {
    shed = at_first_bar()
    (anns, bos) = (shed.ann.open_tab(shed.address()), shed.bo.open_tab(shed.address()))
    shed.take_turns([:torch(0), :torch(0)])
    wait(91s)
    expect not bos.is_visible("Scrap bar")
    anns.click("Scrap bar")
    anns.click("Scrap it")
    expect becomes_true(5s, () => bos.is_visible("The host scrapped this bar"))
    expect bos.count(css(".secret")) == 4
    anns.click("Start bar 2")
    expect becomes_true(5s, () => bos.is_visible("Your turn"))
  })
}
