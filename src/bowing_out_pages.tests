// Bowing out, as each person sees it on their page.
import test_tabs { BrowserTab, css }
import server/scenarios { kill, wait }
import ./friends { at_first_bar }
import ./main { play }
import ./ways { Way, after_bo_goes, at_usual_bar, play_ways, start_next_bar, until_bo_goes }

with scenarios, test_tabs

// Waits for the page to hear of any change.
fn bowed_out_on(tab: BrowserTab) -> List<Text> {
  wait(1s)
  tab.texts(css(".bowed-out"))
}

test "every member sees who has bowed out, without a reload and before any quench" {
  play(() => {
    shed = at_first_bar()
    tabs = [
      shed.ann.open_tab(shed.address()),
      shed.bo.open_tab(shed.address()),
      shed.welcome("Di").open_tab(shed.address()),
      shed.ann.open_tab("{shed.address()}/bars/1"),
    ]

    for tab in tabs { expect bowed_out_on(tab) == [] }
    shed.bow_out(shed.cy)
    for tab in tabs { expect bowed_out_on(tab) == ["Cy bowed out."] }
    shed.bow_out(shed.bo)
    for tab in tabs { expect bowed_out_on(tab) == ["Bo and Cy bowed out."] }
    expect tabs[1].is_visible("You've bowed out of this bar, so you can close the page.")
    expect tabs[1].count(css(".bench input, .controls")) == 0
  })
}

test "a replay shows who bowed out of just that bar, after a restart too" {
  play(() => {
    shed = at_usual_bar()
    shed.take_turns(until_bo_goes)
    shed.bow_out(shed.bo)
    shed.take_turns(after_bo_goes)
    kill()
    scenarios.start([])
    tab = shed.ann.open_tab(shed.address())
    expect bowed_out_on(tab) == ["Bo bowed out."]
    start_next_bar(shed)
    expect bowed_out_on(tab) == []
    play_ways(shed, [Way.z])

    tab.click("Bar 1")
    tab.type("Moves shown", "6")
    expect bowed_out_on(tab) == ["Bo bowed out."]
    expect tab.is_visible("Move 6 of 9: Bo quenched section 2.")
    tab.click("Later bar")
    expect bowed_out_on(tab) == []
  })
}
