// Looking back at earlier bars.
import test_tabs { css }
import server/scenarios { becomes_true, wait }
import ./account { joined }
import ./bars
import ./friends { at_first_bar }
import ./main { play }
import ./scripted_bars { at_usual_bar, play_bars }

with scenarios, test_tabs

test "a finished bar can be wound back, move by move" {
  play(() => {
    shed = at_first_bar()
    shed.take_turns([:torch(1), :torch(2), :torch(5)])
    shed.quench_out()
    tab = shed.bo.open_tab(shed.address())
    expect tab.count(css(".miniature .temper-straw")) == 3
    tab.click("Bar 1")
    expect tab.texts(css(".heat")) == ["1", "4", "4", "1", "1", "3"]
      and tab.is_disabled("Next move")

    tab.type("Moves shown", "2")
    expect tab.texts(css(".heat")) == ["1", "4", "4", "1", "0", "0"]
      and tab.count(css(".quenched")) == 0
    expect tab.is_visible("Move 2 of 9: You torched Cy's section 3.")
    tab.click("Previous move")
    expect tab.texts(css(".heat")) == ["1", "3", "1", "0", "0", "0"]
    tab.click("Previous move")
    expect tab.is_visible("Before the first move.") and tab.is_disabled("Previous move")
    tab.click("Next move")
    expect tab.is_visible("Move 1 of 9: Ann torched your section 2.")
  })
}

test "the last four bars that ended are listed, and the others are a step further back" {
  play(() => {
    shed = at_first_bar()
    for number in 1..=5 {
      shed.abandon(shed.ann)
      shed.ann.send(Server.bars.start(shed.id, number + 1))
    }

    tab = shed.bo.open_tab(shed.address())
    expect tab.texts(css(".past-bars h3")) == ["Bar 5", "Bar 4", "Bar 3", "Bar 2"]
    tab.click("Bar 2")
    tab.click("Earlier bar")
    expect tab.title() == "Bar 1 · The Shed" and not tab.is_visible("Earlier bar")
  })
}

test "the replay of a bar that's in play keeps its secrets, and a stranger can't open it" {
  play(() => {
    shed = at_first_bar()
    tab = shed.bo.open_tab("{shed.address()}/bars/1")
    expect tab.is_visible("This bar is still in play") and tab.count(css(".secret")) == 4
    expect not tab.is_visible("Later bar")
    tab.visit("{shed.address()}/bars/2")
    expect tab.is_visible("There's no such bar.")
    expect joined("Mal")
      .open_tab("{shed.address()}/bars/1")
      .has_text(css("main"), "You aren't in this workshop.")
  })
}

test "the replay of a bar that's in play follows its moves, until it's wound back" {
  play(() => {
    shed = at_first_bar()
    shed.move(shed.ann, :torch(1))
    replay = shed.cy.open_tab("{shed.address()}/bars/1")
    shed.move(shed.bo, :torch(2))
    expect becomes_true(5s, () => replay.is_visible("Move 2 of 2: Bo torched your section 3."))

    replay.click("Previous move")
    bench = shed.cy.open_tab(shed.address())
    bench.click("Section 6")
    bench.click("Torch section 6")
    expect becomes_true(5s, () => replay.is_visible("Move 1 of 3: Ann torched Bo's section 2."))
    expect replay.texts(css(".heat")) == ["1", "3", "1", "0", "0", "0"]
  })
}

test "the replay of a scrapped bar keeps its secrets after a later bar is finished" {
  play(() => {
    shed = at_usual_bar()
    shed.take_turns([:torch(1), :quench(1), :torch(1), :torch(3), :torch(0)])
    wait(90s)
    shed.ann.send(Server.bars.scrap(shed.id, 1))
    play_bars(shed, [:no_score])

    tab = shed.bo.open_tab(shed.address())
    tab.click("Bar 1")
    expect tab.is_visible("The host scrapped this bar")
    expect tab.texts(css(".heat")) == ["5", "3", "3", "3"]
    expect tab.texts(css(".wanted")) == ["Secret", "Wants Straw", "Secret", "Wants Purple"]
  })
}
