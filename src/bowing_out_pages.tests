// Bowing out, as each person sees it on their page.
import test_tabs { BrowserTab, css }
import server/scenarios { becomes_true, kill, wait }
import ../share/steel { Move }
import ./account { joined }
import ./friends { at_first_bar, quench_all }
import ./main { play }
import ./scripted_bars {
  Ending, after_bo_goes, at_usual_bar, play_bars, start_next_bar, until_bo_goes,
}
import ./scripted_contests { in_contest }

with scenarios, test_tabs

// Waits for the page to hear of any change.
fn bowed_out_on(tab: BrowserTab) -> List<Text> {
  wait(1s)
  tab.texts(css(".bowed-out"))
}

fn bow_out_on(tab: BrowserTab) {
  tab.click("Bow out")
  tab.click("Yes, bow out")
}

test "someone bows out and closes their page, and the other plays on" {
  play(() => {
    shed = at_usual_bar()
    shed.take_turns(until_bo_goes)
    (anns, bos) = (shed.ann.open_tab(shed.address()), shed.bo.open_tab(shed.address()))
    bow_out_on(bos)
    bos.close()
    expect bowed_out_on(anns) == ["Bo bowed out."] and anns.is_visible("Your turn")
    expect anns.is_visible("Bo quenched section 2.")
    expect anns.texts(css(".steel"))[1] == "5 Straw quenched"
    for deed in ["Torch", "Torch", "Quench"] {
      anns.click("Section 3")
      anns.click("{deed} section 3")
    }

    expect anns.texts(css(".heat")) == ["4", "5", "10", "0"]
    expect anns.is_visible("Points: Ann 2, Bo 1")
  })
}

test "it's offered to each player with a live section, whoever has the torch" {
  play(() => {
    var shed = at_first_bar()
    _ = shed.welcome("Di")
    tabs = shed.everyone().map(person => person.open_tab(shed.address()))
    expect offered_on(tabs) == [true, true, true, false]
    shed.take_turns(quench_all[..4])
    shed.bow_out(shed.cy)
    expect offered_on(tabs) == [false, true, false, false]
    shed.abandon(shed.ann)
    expect offered_on(tabs) == [false, false, false, false]
  })
}

fn offered_on(tabs: [BrowserTab]) -> List<Bool> {
  wait(1s)
  tabs.map(tab => tab.is_visible("Bow out"))
}

test "declining changes nothing, and a press that's sent twice makes one quench" {
  play(() => {
    shed = at_usual_bar()
    shed.take_turns(until_bo_goes)
    tab = shed.bo.open_tab(shed.address())
    tab.click("Bow out")
    tab.click("Cancel")
    expect bowed_out_on(tab) == [] and tab.is_visible("Your turn")

    tab.set_network(each(:lost_request(1), :lost_reply(1), :repeat(5s)))
    bow_out_on(tab)
    wait(45s)
    expect shed.seen_by(shed.ann).history[5..].map(turn => turn.move) == [Move.quench(1)]
    expect tab.texts(css(".moves span"))[0] == "You quenched section 2"
  })
}

test "a question that's left open on bar 1 is withdrawn when that bar ends" {
  play(() => {
    shed = at_usual_bar()
    tab = shed.bo.open_tab(shed.address())
    tab.click("Bow out")
    shed.abandon(shed.ann)
    start_next_bar(shed)
    expect bowed_out_on(tab) == [] and not tab.is_visible("Yes, bow out")
  })
}

test "a screen that still shows bar 1 can't bow anyone out of bar 2, and is told why" {
  play(() => {
    shed = at_usual_bar()
    tab = shed.bo.open_tab(shed.address())
    tab.click("Bow out")
    tab.set_network(:late_request(5s))
    tab.click("Yes, bow out")
    play_bars(shed, [:no_score])
    start_next_bar(shed)
    expect becomes_true(10s, () => tab.has_text(css("body"), "This bar has ended."))
    tab.set_network(:ok)
    wait(10s)
    expect bowed_out_on(tab) == [] and tab.is_visible("Your turn")
  })
}

test "a quench for someone who has bowed out can decide a contest" {
  play(() => {
    shed = in_contest()
    play_bars(shed, [:second_scores, :no_score])
    start_next_bar(shed)
    shed.take_turns(Ending.no_score.moves()[..3])
    anns = shed.ann.open_tab(shed.address())
    bow_out_on(shed.bo.open_tab(shed.address()))
    expect bowed_out_on(anns) == ["Bo bowed out."] and anns.is_visible("Bo wins the contest")
    expect anns.is_visible("1 point and 0 nerve over 3 bars.")
  })
}

test "every member sees who has bowed out, without a reload and before any quench" {
  play(() => {
    var shed = at_first_bar()
    tabs = [
      shed.ann.open_tab(shed.address()),
      shed.bo.open_tab(shed.address()),
      shed.welcome("Di").open_tab(shed.address()),
      shed.ann.open_tab("{shed.address()}/bars/1"),
    ]

    for tab in tabs { expect bowed_out_on(tab) == [] }
    shed.bow_out(shed.cy)
    for tab in tabs { expect bowed_out_on(tab) == ["Cy bowed out."] }
    shed.bow_out(shed.bo)
    for tab in tabs { expect bowed_out_on(tab) == ["Bo and Cy bowed out."] }
    expect tabs[1].is_visible("You've bowed out of this bar, so you can close the page.")
    expect tabs[1].count(css(".bench input, .controls")) == 0
  })
}

test "a replay shows who bowed out of just that bar, after a restart too" {
  play(() => {
    shed = at_usual_bar()
    shed.take_turns(until_bo_goes)
    shed.bow_out(shed.bo)
    shed.take_turns(after_bo_goes)
    kill()
    scenarios.start([])
    tab = shed.ann.open_tab(shed.address())
    expect bowed_out_on(tab) == ["Bo bowed out."]
    start_next_bar(shed)
    expect bowed_out_on(tab) == []
    play_bars(shed, [Ending.no_score])

    tab.click("Bar 1")
    tab.type("Moves shown", "6")
    expect bowed_out_on(tab) == ["Bo bowed out."]
    expect tab.is_visible("Move 6 of 9: Bo quenched section 2.")
    tab.click("Later bar")
    expect bowed_out_on(tab) == []
  })
}

test "the rules explain bowing out" {
  play(() => {
    rules = joined("Ann").open_tab("/rules").screen()
    expect rules.contains("press Bow out") and rules.contains("the left one first")
    expect rules.contains("when it was scrapped, or they bowed out of it")
  })
}
