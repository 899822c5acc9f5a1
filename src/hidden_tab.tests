// What the title of a workshop's tab says while its player looks at another.
import test_tabs { BrowserTab }
import server/scenarios { TestClient, becomes_true, wait }
import ./friends { Friends }
import ./main { play }
import ./membership
import ./ways { Way, at_usual_bar, start_next_bar }

with scenarios, test_tabs

const plain = "The Shed"
const calling = "Your turn · The Shed"

fn hidden_tab(shed: Friends, player: TestClient) -> BrowserTab {
  tab = player.open_tab(shed.address())
  tab.hide()
  tab
}

fn soon_says(tab: BrowserTab, title: Str) -> Bool { becomes_true(10s, () => tab.title() == title) }

test "a hidden tab says when the turn has come, and stops when it's skipped" {
  play(() => {
    shed = at_usual_bar()
    bos = hidden_tab(shed, shed.bo)
    expect bos.title() == plain
    shed.move(shed.ann, :torch(0))
    expect soon_says(bos, calling)
    wait(90s)
    expect bos.title() == calling
    shed.move(shed.ann, :skip)
    expect soon_says(bos, plain)
  })
}

test "a tab that has been hidden for minutes hears of a new bar, and an onlooker's stays quiet" {
  play(() => {
    shed = at_usual_bar()
    shed.take_turns(Way.z.moves())
    bos = hidden_tab(shed, shed.bo)
    wait(5m)
    expect bos.title() == plain
    start_next_bar(shed)
    expect soon_says(bos, calling)

    _ = shed.cy.send(Server.membership.join(shed.code))
    cys = hidden_tab(shed, shed.cy)
    for move in Way.z.moves() {
      shed.take_turns([move])
      expect not soon_says(cys, calling) and cys.title() == plain
    }
  })
}
