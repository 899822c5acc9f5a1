// A contest as each person sees it on their page.
import test_tabs { BrowserTab, css }
import server/scenarios { wait }
import ./account { joined }
import ./contests
import ./departures
import ./friends { without_cy }
import ./main { play }
import ./membership
import ./scripted_bars { Ending, load_usual_orders, play_bars, start_next_bar }
import ./scripted_contests { in_contest, start_contest }
import ./workshops

with scenarios, test_tabs

// Waits for the page to hear of any change.
fn table_on(tab: BrowserTab) -> List<Text> {
  wait(1s)
  tab.texts(css(".contest-table td")).chunks(4).map(row => row.join(" "))
}

test "the host starts a contest, and everyone follows it without a reload" {
  play(() => {
    shed = without_cy()
    (anns, bos) = (shed.ann.open_tab(shed.address()), shed.bo.open_tab(shed.address()))
    expect not bos.is_visible("Start a contest") and table_on(bos) == []
    anns.click("Start a contest")
    expect anns.texts(css("[role=menuitem]")) == ["3 bars", "5 bars", "7 bars"]
    load_usual_orders()
    anns.click("5 bars")
    expect table_on(bos) == ["1 Ann 0 0", "1 Bo (you) 0 0"]
    expect bos.texts(css(".contest th")) == ["Place", "Entrant", "Points", "Nerve"]
    expect bos.is_visible("First of 5 in the contest") and anns.is_visible("Your turn")

    play_bars(shed, [:second_on_nerve])
    expect table_on(bos) == ["1 Bo (you) 1 2", "2 Ann 1 1"]
    expect bos.is_visible("Contest 1 1 of 5 bars played")
    expect bos.is_visible("Next: second of 5 in the contest")
    expect anns.is_visible("Start bar 2") and not anns.is_visible("Start a contest")
  })
}

test "a host who is alone can't start a contest" {
  play(() => {
    ann = joined("Ann")
    tab = ann.open_tab("/workshops/{ann.send(Server.workshops.open("The Shed"))}")
    expect tab.is_disabled("Start a contest")
  })
}

test "after a scrap, bar 3 is shown as the second of 3, and a guest is told that they are one" {
  play(() => {
    shed = in_contest()
    play_bars(shed, [:second_scores])
    start_next_bar(shed)
    shed.abandon(shed.ann)
    start_next_bar(shed)
    _ = shed.cy.send(Server.membership.join(shed.code))
    (bos, cys) = (shed.bo.open_tab(shed.address()), shed.cy.open_tab(shed.address()))
    expect cys.texts(css(".bench .badge")) == ["Bar 3, round 1 of 10", "Second of 3 in the contest"]
    expect table_on(cys) == ["1 Bo 1 0", "2 Ann 0 0"]
    expect cys.has_text(css(".contest"), "you're a guest")
    expect not bos.has_text(css(".contest"), "you're a guest")
  })
}

fn votes_on(tab: BrowserTab) -> List<Text> {
  wait(1s)
  tab.texts(css(".votes li > *"))
}

test "entrants vote between bars, everyone sees who has, and the last vote asks first" {
  play(() => {
    shed = in_contest()
    _ = shed.cy.send(Server.membership.join(shed.code))
    (anns, bos) = (shed.ann.open_tab(shed.address()), shed.bo.open_tab(shed.address()))
    cys = shed.cy.open_tab(shed.address())
    expect votes_on(bos) == [] and not bos.is_visible("Vote to call it off")
    play_bars(shed, [:second_scores])
    wait(1s)
    bos.click("Vote to call it off")
    expect votes_on(cys) == ["Ann", "Hasn't voted", "Bo", "Voted"]
    expect not cys.is_visible("Vote to call it off")
    bos.click("Take back my vote")
    expect votes_on(anns) == ["Ann (you)", "Hasn't voted", "Bo", "Hasn't voted"]

    anns.click("Vote to call it off")
    wait(1s)
    bos.click("Vote to call it off")
    bos.click("Cancel")
    expect votes_on(cys) == ["Ann", "Voted", "Bo", "Hasn't voted"]
    bos.click("Vote to call it off")
    bos.click("Call it off")
    expect votes_on(cys) == [] and anns.is_visible("Start a contest")
    expect cys.is_visible("The contest was called off") and cys.count(css(".trophy")) == 0
  })
}

test "an open page announces the winners, until the next bar starts" {
  (played, announced): (List<Ending>, List<Text>) = each(
    (
      [:tie, :second_on_nerve, :no_score],
      ["Ann wins the contest", "2 points and 3 nerve over 3 bars."],
    ),
    (
      [:no_score, :no_score, :second_scores],
      ["Bo wins the contest", "1 point and 0 nerve over 3 bars."],
    ),
    ([:tie, :tie, :tie], ["Ann and Bo win the contest", "3 points and 3 nerve over 3 bars."]),
    (
      [:no_score, :no_score, :no_score],
      ["Nobody wins the contest", "No entrant matched a color on any of its 3 bars."],
    ),
  )

  play(() => {
    shed = in_contest()
    bos = shed.bo.open_tab(shed.address())
    play_bars(shed, played[..2])
    expect table_on(bos).size == 2 and bos.count(css(".verdict")) == 0
    play_bars(shed, played[2..])
    expect table_on(bos).size == 2 and bos.texts(css(".verdict :is(h2, p)")) == announced
    expect bos.count(css(".trophy")) == Int(played != [:no_score, :no_score, :no_score])
    bos.reload()
    expect bos.is_visible(announced[0])
    start_next_bar(shed)
    expect table_on(bos) == [] and bos.count(css(".verdict")) == 0
    expect bos.texts(css(".bench .badge")) == ["Bar 4, round 1 of 10"]
  })
}

fn result_on(tab: BrowserTab) -> List<Text> {
  wait(1s)
  tab.texts(css(".bench hgroup p"))
}

test "a contest's finished bars show each player's nerve, and no other bar does" {
  play(() => {
    shed = in_contest()
    bos = shed.bo.open_tab(shed.address())
    play_bars(shed, [:second_on_nerve])
    expect result_on(bos) == ["Points: Ann 1, Bo 1", "Nerve: Bo 2, Ann 1"]
    start_next_bar(shed)
    shed.take_turns(Ending.second_on_nerve.moves()[..4])
    expect shed.seen_by(shed.ann).players.all(player => player.nerve is none)
    shed.abandon(shed.ann)
    expect result_on(bos) == ["Nobody scores, and the wanted colors stay secret."]

    // Cy is a guest and goes first on bar 3, and bar 5 comes after the contest.
    _ = shed.cy.send(Server.membership.join(shed.code))
    start_next_bar(shed)
    shed.take_turns([:torch(0), :torch(1), :quench(2), :quench(0), :quench(1)])
    shed.take_turns([:quench(5), :quench(3), :quench(4)])
    expect result_on(bos) == ["Points: Cy 1, Ann 1, Bo 0", "Nerve: Cy 1, Ann 1, Bo 0"]
    shed.cy.send(Server.departures.leave(shed.id))
    play_bars(shed, [:no_score, :tie])
    expect result_on(bos) == ["Points: Bo 1, Ann 1"]
    bos.visit("{shed.address()}/bars/1")
    expect result_on(bos) == ["Points: Ann 1, Bo 1", "Nerve: Bo 2, Ann 1"]
  })
}

test "a member looks up every past contest, with its table and its bars' replays" {
  play(() => {
    shed = in_contest()
    shed.abandon(shed.ann)
    play_bars(shed, [:second_on_nerve, :tie, :no_score, :no_score])
    start_contest(shed, 6, length: 5)
    shed.abandon(shed.ann)
    for voter in [copy shed.ann, copy shed.bo] {
      voter.send(Server.contests.vote(shed.id, 6, true))
    }

    start_contest(shed, 7, length: 7)
    play_bars(shed, [:second_scores])
    shed.ann.send(Server.departures.leave(shed.id))
    _ = shed.cy.send(Server.membership.join(shed.code))

    tab = shed.cy.open_tab(shed.address())
    tab.click("All contests")
    expect tab.texts(css("td")).chunks(3).map(row => row.join(", ")) == [
      "Contest 3, 1 of 7, Still open",
      "Contest 2, 0 of 5, The contest was called off",
      "Contest 1, 3 of 3, Ann wins the contest",
    ]

    tab.click("Contest 2")
    expect table_on(tab) == ["1 Ann 0 0", "1 Bo 0 0"] and tab.is_visible("It has no finished bars.")
    tab.click("All contests")
    tab.click("Contest 1")
    expect table_on(tab) == ["1 Ann 2 3", "2 Bo 2 2"] and tab.is_visible("Ann wins the contest")
    expect tab.texts(css(".tile h3")) == ["Bar 2", "Bar 3", "Bar 4"]
    tab.click("Bar 2")
    expect result_on(tab) == ["Points: Bo 1, Ann 1", "Nerve: Ann 2, Bo 1"]
    tab.click("Contest 1")
    expect tab.address() == "{shed.address()}/contests/1"
  })
}

test "a workshop with no contests lists none, and an outsider is shown neither screen" {
  play(() => {
    shed = without_cy()
    expect shed.bo.open_tab("{shed.address()}/contests").is_visible("No contests yet.")
    start_contest(shed, 1)
    tab = shed.cy.open_tab("{shed.address()}/{each("contests", "contests/1")}")
    expect tab.has_text(css("h1"), "You aren't in this workshop")
  })
}

test "the rules explain contests and nerve" {
  play(() => {
    rules = joined("Ann").open_tab("/rules").screen()
    expect rules.contains("a contest of 3, 5 or 7 bars")
    expect rules.contains("straw at 3, 4 or 5 earns 0, 1 or 2 nerve")
  })
}
