// What the title of a workshop's tab says while its player looks at another.
import test_tabs { BrowserTab }
import server/scenarios { TestClient, becomes_true, kill, start, wait }
import ./account { signed_in }
import ./bars
import ./departures
import ./friends { Friends }
import ./main { play }
import ./membership
import ./people
import ./scripted_bars { Ending, at_usual_bar, start_next_bar }
import ./workshops

with scenarios, test_tabs

const plain = "The Shed"
const calling = "Your turn · The Shed"

fn hidden_tab(shed: Friends, player: TestClient) -> BrowserTab {
  tab = player.open_tab(shed.address())
  tab.hide()
  tab
}

fn soon_says(tab: BrowserTab, title: Str) -> Bool { becomes_true(10s, () => tab.title() == title) }

test "a hidden tab says when the turn has come, and stops when it's skipped" {
  play(() => {
    shed = at_usual_bar()
    bos = hidden_tab(shed, shed.bo)
    expect bos.title() == plain
    shed.move(shed.ann, :torch(0))
    expect soon_says(bos, calling)
    wait(90s)
    expect bos.title() == calling
    shed.move(shed.ann, :skip)
    expect soon_says(bos, plain)
  })
}

test "a tab that has been hidden for minutes hears of a new bar, and an onlooker's stays quiet" {
  play(() => {
    shed = at_usual_bar()
    shed.quench_out()
    bos = hidden_tab(shed, shed.bo)
    wait(5m)
    expect bos.title() == plain
    start_next_bar(shed)
    expect soon_says(bos, calling)

    _ = shed.cy.send(Server.membership.join(shed.code))
    cys = hidden_tab(shed, shed.cy)
    for move in Ending.no_score.moves() {
      shed.take_turns([move])
      expect not soon_says(cys, calling) and cys.title() == plain
    }
  })
}

test "each of a player's hidden tabs follows the turn in its own workshop" {
  play(() => {
    shed = at_usual_bar()
    garage_id = shed.bo.send(Server.workshops.open("Bo's Garage"))
    shed.bo.send(Server.membership.add_apprentice(garage_id))
    tabs = [hidden_tab(shed, shed.bo), shed.bo.open_tab("/workshops/{garage_id}")]
    tabs[1].hide()

    shed.move(shed.ann, :torch(0))
    wait(10s)
    expect tabs.map(tab => tab.title()) == [calling, "Bo's Garage"]
    shed.move(shed.bo, :torch(1))
    shed.bo.send(Server.bars.start(garage_id, 1))
    wait(10s)
    expect tabs.map(tab => tab.title()) == [plain, "Your turn · Bo's Garage"]
  })
}

// Each way that Bo's turn can come or go, and each thing that could keep the news from his tab.
type Event = move | skip | bow_out | scrap | removal | glance | outage | restart

fn make_happen(event: Event, shed: Friends, bos: BrowserTab) {
  if shed.seen_by(shed.ann).status != :in_play { return start_next_bar(shed) }
  match event {
    :move => shed.take_turns([:torch(0)])
    :skip => {
      wait(90s)
      shed.move(if is_bos_turn(shed) { shed.ann } else { shed.bo }, :skip)
    }
    :bow_out => {
      shed.bow_out(shed.bo)
      while shed.seen_by(shed.ann).status == :in_play {
        shed.move(shed.ann, :torch(0))
        wait(1s)
      }
    }
    :scrap => shed.abandon(shed.ann)
    :removal => {
      shed.abandon(shed.ann)
      shed.ann.send(Server.departures.remove(shed.id, shed.id_of("Bo")))
    }
    :glance => {
      bos.show()
      shed.take_turns([:torch(0)])
      bos.hide()
    }
    :outage => {
      bos.set_network(:offline, optional: true)
      shed.take_turns([:torch(0)])
      wait(1m)
      bos.set_network(:ok)
    }
    :restart => {
      kill()
      wait(1m)
      start([])
      shed.take_turns([:torch(0)])
    }
  }
}

fn is_bos_turn(shed: Friends) -> Bool {
  bar = shed.seen_by(shed.ann)
  bar.status == :in_play and bar.players[bar.seat].name == "Bo"
}

test "10 seconds after anything happens, a hidden tab's title is right" (events: [Event; 6]) {
  set_time_limit(2m)
  play(() => {
    shed = at_usual_bar()
    bos = hidden_tab(shed, shed.bo)
    for event in events {
      make_happen(event, shed, bos)
      wait(10s)
      expect bos.title().starts_with("Your turn") == is_bos_turn(shed)
      if shed.ann.send(Server.workshops.details(shed.id)).toolmakers.size == 1 { return }
    }
  })
}

test "once the session has ended, the title gives away neither the workshop nor the turn" {
  play(() => {
    shed = at_usual_bar()
    tab = shed.ann.open_tab(shed.address())
    expect tab.title() == calling
    signed_in("admin").send(Server.people.set_disabled(shed.id_of("Ann"), true))
    expect soon_says(tab, "Sign in again")
  })
}
