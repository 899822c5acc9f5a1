// The bench holds a workshop's latest bar, and says what's to be done next.
import icons { Icon }
import ../../share/limits { fewest_players, rounds }
import ../../src/bar_views { BarView }
import ../../src/bars
import ../../src/workshops { Details }
import ./steel_bar { SteelBar }

pub view Bench(workshop: Details, latest: BarView?) {
  <div class="card bench">
    if latest is some(bar) {
      <BarInPlay key={bar.number} bar={bar}/>
    } else {
      <div class="blank-bar"></div>
      <header>
        <hgroup>
          <h2>"The steel is cold"</h2>
          <p>
            if workshop.toolmakers.size < fewest_players {
              "It takes two to share a bar. Send a friend the invitation below."
            } else {
              "Everyone here will get two sections, and a secret color to reach in each."
            }
          </p>
        </hgroup>
        <StartButton workshop={workshop} number={1}/>
      </header>
    }
  </div>
}

view StartButton(workshop: Details, number: Int) {
  if workshop.you_host {
    <button
      class="primary"
      disabled={workshop.toolmakers.size < fewest_players}
      on.click={await Server.bars.start(workshop.id, number)}
    >
      <Icon name={icons.flame}/>
      "Start bar {number}"
    </button>
  } else if workshop.toolmakers.first_where(it => it.is_host) is some(host) {
    <p class="muted">"Waiting for {host.name} to start bar {number}"</p>
  }
}

view BarInPlay(bar: BarView) {
  live holder = bar.players[bar.seat]

  <header>
    <hgroup role="status">
      <h2>if @holder.is_you { "Your turn" } else { "{@holder.name} has the torch" }</h2>
      <p>"Bar {bar.number}, round {bar.round} of {rounds}"</p>
    </hgroup>
  </header>
  <SteelBar bar={bar} moves={bar.history.map(turn => turn.move)} on.aim={}/>
}
