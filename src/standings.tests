import test_tabs { BrowserTab, css }
import server/scenarios { wait }
import ./friends { at_first_bar }
import ./bars
import ./departures
import ./main { play }
import ./scripted_bars { Ending, play_bars }
import ./scripted_contests { in_contest, start_contest }
import ./workshops

with scenarios, test_tabs

test "a finished bar shows who matched what" {
  play(() => {
    shed = at_first_bar()
    shed.finish_matching([0, 3, 5])
    tab = shed.bo.open_tab(shed.address())
    expect tab.is_visible("Ann takes the bar") and tab.is_visible("Points: Ann 2, Cy 1, Bo 0")
    expect tab.count(css(".secret")) == 0 and tab.count(css(".matched")) == 3
    expect tab.count(css(".section:nth-of-type({each(1, 4, 6)}) .matched")) == 1
  })
}

test "a tie is shared, and nobody takes a bar with no points" {
  play(() => {
    shed = at_first_bar()
    shed.finish_matching([0, 2])
    expect shed.bo.open_tab(shed.address()).is_visible("Ann and Cy share the bar")
    shed.ann.send(Server.bars.start(shed.id, 2))
    shed.finish_matching([0, 2, 4])
    expect shed.bo.open_tab(shed.address()).is_visible("Bo, Cy and Ann share the bar")
    shed.ann.send(Server.bars.start(shed.id, 3))
    shed.finish_matching([])
    expect shed.bo.open_tab(shed.address()).is_visible("Nobody matched a color")
  })
}

test "the standings add up the finished bars, and equal points share a place" {
  play(() => {
    shed = at_first_bar()
    expect shed.bo.open_tab(shed.address()).has_text(css(".standings"), "Finish a bar")
    shed.finish_matching([2, 5])  // Cy matches both.
    shed.ann.send(Server.bars.start(shed.id, 2))
    shed.finish_matching([0])  // The seats are now Bo, Cy and Ann.
    shed.ann.send(Server.bars.start(shed.id, 3))
    shed.finish_matching([2])  // They're now Cy, Ann and Bo.

    // Neither a match on a scrapped bar nor one on a bar that's in play counts.
    shed.ann.send(Server.bars.start(shed.id, 4))
    shed.heat_to_wanted(0)
    shed.abandon(shed.ann)
    shed.ann.send(Server.bars.start(shed.id, 5))
    shed.heat_to_wanted(0)

    cells = shed.bo.open_tab(shed.address()).texts(css(".standings td"))
    expect cells.chunks(6).map(row => row.join(" "))
      == ["1 Bo (you) 2 0 3 0", "1 Cy 2 1 3 0", "3 Ann 0 0 3 0"]
  })
}

test "the standings count only the bars that each person was on, in this workshop" {
  play(() => {
    var shed = at_first_bar()
    shed.finish_matching([1, 4])  // Bo matches both.
    di = shed.welcome("Di")
    shed.ann.send(Server.departures.leave(shed.id))
    shed.bo.send(Server.bars.start(shed.id, 2))
    shed.quench_out()

    garage_id = shed.bo.send(Server.workshops.open("Bo's Garage"))
    expect shed.bo.send(Server.standings.list(garage_id)).is_empty()
    expect di.send(Server.standings.list(shed.id))
        .map(it => "{it.place} {it.name} {it.points} {it.pairs} {it.bars}")
      == ["1 Bo 2 1 2", "2 Ann 0 0 1", "2 Cy 0 0 2", "2 Di 0 0 1"]
  })
}

test "a section that's the right color when the last round ends scores without a quench" {
  play(() => {
    shed = at_first_bar()
    shed.take_turns([:torch(0), :quench(1)])
    shed.heat_to_wanted(0)
    while shed.seen_by(shed.bo).status == :in_play { shed.take_turns([:torch(5)]) }
    tab = shed.bo.open_tab(shed.address())
    expect tab.is_visible("Points: Ann 1, Bo 0, Cy 0") and tab.count(css(".quenched")) == 1
    expect tab.texts(css(".moves small"))[0] == "Round 10"
  })
}

test "the standings count each contest won, once it's decided, and still go by points alone" {
  play(() => {
    shed = in_contest()
    tab = shed.bo.open_tab(shed.address())
    play_bars(shed, [:tie, :second_on_nerve])
    expect rows_on(tab) == ["1 Ann 2 0 2 0", "1 Bo (you) 2 0 2 0"]
    play_bars(shed, [:no_score])
    expect tab.texts(css(".standings th")).last() == "Contests won"
    expect rows_on(tab) == ["1 Ann 2 0 3 1", "1 Bo (you) 2 0 3 0"]

    // They share the second, and nobody wins the third. Then Bo scores outside any contest.
    for (first_bar, ending) in [(4, Ending.tie), (7, Ending.no_score)] {
      start_contest(shed, first_bar)
      play_bars(shed, [ending, ending, ending])
    }

    play_bars(shed, [:no_score, :second_scores])
    expect rows_on(tab) == ["1 Bo (you) 6 0 11 1", "2 Ann 5 0 11 2"]
  })
}

fn rows_on(tab: BrowserTab) -> List<Text> {
  wait(1s)
  tab.texts(css(".standings td")).chunks(6).map(row => row.join(" "))
}
