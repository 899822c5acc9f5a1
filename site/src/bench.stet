// The bench holds a workshop's latest bar, and says what's to be done next.
import icons { Icon }
import widgets/dialog
import ../../share/limits { fewest_players, rounds }
import ../../src/bar_views { BarView }
import ../../src/bars
import ../../src/contest_views { ContestView }
import ../../src/workshops { Details }
import ./bar_result { BarResult }
import ./bowing_out { BowedOut }
import ./contest_panel { StartContestMenu }
import ./controls { Controls, SkipButton }
import ./later { Later }
import ./steel_bar { SteelBar }
import ./wording
import ./your_turn { has_moves_to_make, is_your_turn }

pub view Bench(workshop: Details, latest: BarView?, open_contest: ContestView?) {
  <div class="card bench" tabindex="-1" class.your-turn={is_your_turn(latest)}>
    match latest {
      none => <ColdBench workshop={workshop}/>
      some(bar) if bar.status == :in_play => <BarInPlay
        key={bar.number}
        bar={bar}
        open_contest={open_contest}
      />
      some(bar) => <EndedBar bar={bar}>
        <StartButtons workshop={workshop} number={bar.number + 1} open_contest={open_contest}/>
      </EndedBar>
    }
  </div>
}

view ColdBench(workshop: Details) {
  <div class="blank-bar"></div>
  <header>
    <hgroup>
      <h2>"Ready for the first bar"</h2>
      <p>
        if workshop.toolmakers.size < fewest_players {
          "It takes two to share a bar. Invite a friend, or add an apprentice for the computer to play."
        } else {
          "Everyone here will get two sections, and a secret color to reach in each."
        }
      </p>
    </hgroup>
    <StartButtons workshop={workshop} number={1} open_contest={none}/>
  </header>
}

view StartButtons(workshop: Details, number: Int, open_contest: ContestView?) {
  <div class="row">
    <StartButton workshop={workshop} number={number}/>
    if open_contest is some(contest) {
      <span class="badge primary">
        "Next: {wording.place_in_contest(contest, number).lower_ascii()}"
      </span>
    } else if workshop.you_host {
      <StartContestMenu workshop={workshop} first_bar={number}/>
    }
  </div>
}

view StartButton(workshop: Details, number: Int) {
  if workshop.you_host {
    <button
      class="primary"
      disabled={workshop.toolmakers.size < fewest_players}
      on.click={await Server.bars.start(workshop.id, number)}
    >
      <Icon name={icons.flame}/>
      "Start bar {number}"
    </button>
  } else if workshop.toolmakers.first_where(it => it.is_host) is some(host) {
    <p class="muted">"Waiting for {host.name} to start bar {number}"</p>
  }
}

view BarInPlay(bar: BarView, open_contest: ContestView?) {
  var aim: Int? = none
  live you = bar.players.first_where(player => player.is_you)
  live is_playing = has_moves_to_make(bar)

  <header>
    <hgroup role="status">
      <h2>
        if is_your_turn(bar) { "Your turn" } else { "{bar.players[bar.seat].name} has the torch" }
      </h2>
      <p>
        if bar.history.last() is some(turn) {
          "{wording.describe(bar, turn)}."
        } else {
          "The steel is bare."
        }
      </p>
      <BowedOut bar={bar}/>
    </hgroup>
    <div class="row">
      <SkipButton bar={bar}/>
      <span class="badge" class.danger={bar.round >= rounds - 1}>
        "Bar {bar.number}, round {bar.round} of {rounds}"
      </span>
      if open_contest is some(contest) {
        <span class="badge primary">{wording.place_in_contest(contest, bar.number)}</span>
      }
      if bar.time_to_scrap is some(wait) { <Later wait={wait}><ScrapButton bar={bar}/></Later> }
    </div>
  </header>
  <SteelBar
    bar={bar}
    moves={bar.history.map(turn => turn.move)}
    can_aim={@is_playing}
    aim={if @is_playing { @aim } else { none }}
    on.aim={@aim = value}
  />
  if @is_playing {
    <Controls bar={bar} aim={@aim} on.move={@aim = none}/>
  } else if @you is none {
    <p class="muted">"You're watching this bar, and will be dealt into the next."</p>
  } else if @you?.has_bowed_out == true {
    <p class="muted">"You've bowed out of this bar, so you can close the page."</p>
  } else {
    <p class="muted">
      "Both of your sections are quenched or gray, so you can watch the others sweat."
    </p>
  }
}

view ScrapButton(bar: BarView) {
  <button
    class="ghost small"
    on.click={
      is_sure = await dialog.confirm(
        "Scrap bar {bar.number}?",
        detail: "It will end for everyone, and nobody will score.",
        accept: "Scrap it",
        is_destructive: true,
      )

      if is_sure { await Server.bars.scrap(bar.workshop_id, bar.number) }
    }
  >
    "Scrap bar"
  </button>
}

view EndedBar(bar: BarView, children: view()) {
  <header>
    <BarResult bar={bar} role="status"/>
    children()
  </header>
  <SteelBar bar={bar} moves={bar.history.map(turn => turn.move)} on.aim={}/>
}
