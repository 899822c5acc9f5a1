// No name may break a page.
import test_tabs { BrowserTab, css }
import server/scenarios { wait }
import ./bars
import ./friends { without_cy }
import ./main { play }

with scenarios, test_tabs

// Returns Ann's page, once someone with this name has held the torch for 90 seconds.
fn waiting_for(name: Str) -> BrowserTab {
  shed = without_cy()
  _ = shed.welcome_as("di", name)
  shed.ann.send(Server.bars.start(shed.id, 1))
  shed.take_turns([:torch(0), :torch(0)])
  wait(90s)
  shed.ann.open_tab(shed.address())
}

test "the Skip button fits on a phone, however long the name on it" {
  play(() => {
    tab = waiting_for(
      each("W".repeat(100), "Wilhelmina".repeat(9) + " Wanda Wu!", "Wanda Wu! ".repeat(10))
    )
    tab.resize(390, 800)
    skip = tab.bounding_box(css("button", showing: "Skip"))
    expect skip.x >= 0.0 and skip.x + skip.width <= 390.0
    expect not tab.overflows_horizontally(css("html"))
  })
}

test "a name doesn't reverse the words after it" {
  play(() => {
    expect waiting_for("Di\u{202e}").texts(css(".bench h2")) == ["Di has the torch"]
  })
}
