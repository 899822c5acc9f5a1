// The bar as each person sees it on their page.
import test_tabs { css }
import server/scenarios { becomes_true }
import ./account { joined }
import ./friends { at_first_bar, gather }
import ./main { play }
import ./workshops

with scenarios, test_tabs

test "the host starts a bar, and it appears for everyone" {
  play(() => {
    shed = gather()
    (anns, bos) = (shed.ann.open_tab(shed.address()), shed.bo.open_tab(shed.address()))
    expect bos.is_visible("Waiting for Ann to start bar 1") and not bos.is_visible("Start bar 1")
    anns.click("Start bar 1")
    expect anns.is_visible("Your turn") and anns.is_visible("Bar 1, round 1 of 12")
    expect becomes_true(5s, () => bos.is_visible("Ann has the torch"))
    expect bos.texts(css(".owner")) == ["1 Ann", "2 You", "3 Cy", "4 Ann", "5 You", "6 Cy"]
  })
}

test "a host who is alone is told to invite someone" {
  play(() => {
    ann = joined("Ann")
    tab = ann.open_tab("/workshops/{ann.send(Server.workshops.open("The Shed"))}")
    expect tab.is_disabled("Start bar 1") and tab.has_text(css(".bench"), "It takes two")
  })
}

test "the bar shows the posted bands, and each section's heat and color" {
  play(() => {
    shed = at_first_bar()
    shed.take_turns([:torch(1), :torch(1), :torch(2), :quench(0), :torch(0)])
    tab = shed.cy.open_tab(shed.address())
    expect tab.texts(css(".bands .band"))
      == ["Bare 0–2", "Straw 3–6", "Brown 7–10", "Purple 11–14", "Blue 15–18", "Gray 19+"]
    expect tab.texts(css(".steel"))
      == ["2 Bare quenched", "8 Brown", "5 Straw", "1 Bare", "0 Bare", "0 Bare"]
    expect tab.count(css(".section:nth-of-type(2) .reached")) == 8
    expect tab.count(css(".section:nth-of-type(2) .temper-brown .reached")) == 2
    expect tab.is_visible("Bar 1, round 2 of 12")
  })
}

test "a player sees the two colors that they want, and the rest are secret" {
  play(() => {
    shed = at_first_bar()
    wanted = shed.seen_by(shed.bo).sections.filter_map(section => section.wanted)
    tab = shed.bo.open_tab(shed.address())
    (first, second) = ("Wants {wanted[0].label}", "Wants {wanted[1].label}")
    expect tab.texts(css(".wanted")) == ["Secret", first, "Secret", "Secret", second, "Secret"]
    expect tab.count(css(".goal")) == 2
    expect tab.count(css(".section:nth-of-type(5) .goal.temper-{wanted[1].name}")) == 1
  })
}
