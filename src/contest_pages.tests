// A contest as each person sees it on their page.
import test_tabs { BrowserTab, css }
import server/scenarios { wait }
import ./account { joined }
import ./friends { without_cy }
import ./main { play }
import ./membership
import ./ways { Way, in_contest, load_usual_orders, play_ways, start_next_bar }
import ./workshops

with scenarios, test_tabs

// Waits for the page to hear of any change.
fn table_on(tab: BrowserTab) -> List<Text> {
  wait(1s)
  tab.texts(css(".contest-table td")).chunks(4).map(row => row.join(" "))
}

test "the host starts a contest, and everyone follows it without a reload" {
  play(() => {
    shed = without_cy()
    (anns, bos) = (shed.ann.open_tab(shed.address()), shed.bo.open_tab(shed.address()))
    expect not bos.is_visible("Start a contest") and table_on(bos) == []
    anns.click("Start a contest")
    expect anns.texts(css("[role=menuitem]")) == ["3 bars", "5 bars", "7 bars"]
    load_usual_orders()
    anns.click("5 bars")
    expect table_on(bos) == ["1 Ann 0 0", "1 Bo (you) 0 0"]
    expect bos.texts(css(".contest th")) == ["Place", "Entrant", "Points", "Nerve"]
    expect bos.is_visible("First of 5 in the contest") and anns.is_visible("Your turn")

    play_ways(shed, [:c])
    expect table_on(bos) == ["1 Bo (you) 1 2", "2 Ann 1 1"]
    expect bos.is_visible("Contest 1 1 of 5 bars played")
    expect anns.is_visible("Start bar 2") and not anns.is_visible("Start a contest")
  })
}

test "a host who is alone can't start a contest" {
  play(() => {
    ann = joined("Ann")
    tab = ann.open_tab("/workshops/{ann.send(Server.workshops.open("The Shed"))}")
    expect tab.is_disabled("Start a contest")
  })
}

test "after a scrap, bar 3 is shown as the second of 3, and a guest is told that they are one" {
  play(() => {
    shed = in_contest()
    play_ways(shed, [:b])
    start_next_bar(shed)
    shed.abandon(shed.ann)
    start_next_bar(shed)
    _ = shed.cy.send(Server.membership.join(shed.code))
    (bos, cys) = (shed.bo.open_tab(shed.address()), shed.cy.open_tab(shed.address()))
    expect cys.texts(css(".bench .badge")) == ["Bar 3, round 1 of 10", "Second of 3 in the contest"]
    expect table_on(cys) == ["1 Bo 1 0", "2 Ann 0 0"]
    expect cys.has_text(css(".contest"), "you're a guest")
    expect not bos.has_text(css(".contest"), "you're a guest")
  })
}

fn votes_on(tab: BrowserTab) -> List<Text> {
  wait(1s)
  tab.texts(css(".votes li > *"))
}

test "entrants vote between bars, everyone sees who has, and the last vote asks first" {
  play(() => {
    shed = in_contest()
    _ = shed.cy.send(Server.membership.join(shed.code))
    (anns, bos) = (shed.ann.open_tab(shed.address()), shed.bo.open_tab(shed.address()))
    cys = shed.cy.open_tab(shed.address())
    expect votes_on(bos) == [] and not bos.is_visible("Vote to call it off")
    play_ways(shed, [:b])
    wait(1s)
    bos.click("Vote to call it off")
    expect votes_on(cys) == ["Ann", "Hasn't voted", "Bo", "Voted"]
    expect not cys.is_visible("Vote to call it off")
    bos.click("Take back my vote")
    expect votes_on(anns) == ["Ann (you)", "Hasn't voted", "Bo", "Hasn't voted"]

    anns.click("Vote to call it off")
    wait(1s)
    bos.click("Vote to call it off")
    bos.click("Cancel")
    expect votes_on(cys) == ["Ann", "Voted", "Bo", "Hasn't voted"]
    bos.click("Vote to call it off")
    bos.click("Call it off")
    expect votes_on(cys) == [] and anns.is_visible("Start a contest")
    expect cys.is_visible("The contest was called off") and cys.count(css(".trophy")) == 0
  })
}

test "an open page announces the winners, until the next bar starts" {
  (played, announced): (List<Way>, List<Text>) = each(
    ([:a, :c, :z], ["Ann wins the contest", "2 points and 3 nerve over 3 bars."]),
    ([:z, :z, :b], ["Bo wins the contest", "1 point and 0 nerve over 3 bars."]),
    ([:a, :a, :a], ["Ann and Bo win the contest", "3 points and 3 nerve over 3 bars."]),
    ([:z, :z, :z], ["Nobody wins the contest", "No entrant matched a color on any of its 3 bars."]),
  )

  play(() => {
    shed = in_contest()
    bos = shed.bo.open_tab(shed.address())
    play_ways(shed, played[..2])
    expect table_on(bos).size == 2 and bos.count(css(".verdict")) == 0
    play_ways(shed, played[2..])
    expect table_on(bos).size == 2 and bos.texts(css(".verdict :is(h2, p)")) == announced
    expect bos.count(css(".trophy")) == Int(played != [:z, :z, :z])
    bos.reload()
    expect bos.is_visible(announced[0])
    start_next_bar(shed)
    expect table_on(bos) == [] and bos.count(css(".verdict")) == 0
    expect bos.texts(css(".bench .badge")) == ["Bar 4, round 1 of 10"]
  })
}
