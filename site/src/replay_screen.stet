// Any of a workshop's bars, move by move.
import icons { Icon }
import ../../src/bar_views
import ../../src/workshops
import ./bar_result { BarResult }
import ./bowing_out { BowedOut }
import ./layout { Shell }
import ./move_log { MoveLog }
import ./steel_bar { SteelBar }
import ./wording

view ReplayScreen(id: Text, number: Int) at "/workshops/{id}/bars/{number}" in Shell {
  live workshop = await Server.workshops.details(id)
  live bar = await Server.bar_views.numbered(id, number)

  // This is none until someone rewinds, and then how many moves are shown.
  var rewound_to: Int? = none
  live shown = @rewound_to else @bar.history.size

  <title>"Bar {number} · {@workshop.name}"</title>
  <main class="flow">
    <header>
      <h1>"Bar {number}"</h1>
      <nav class="row" aria-label="Bars">
        if number > 1 {
          <a class="button ghost" href="/workshops/{id}/bars/{number - 1}">"Earlier bar"</a>
        }
        if number < @workshop.bar_count {
          <a class="button ghost" href="/workshops/{id}/bars/{number + 1}">"Later bar"</a>
        }
        if @bar.contest is some(contest) {
          <a class="button ghost" href="/workshops/{id}/contests/{contest}">"Contest {contest}"</a>
        }
        <a class="button" href="/workshops/{id}">"Back to the workshop"</a>
      </nav>
    </header>
    <div class="card bench">
      <header>
        if @bar.status == :in_play {
          <hgroup><h2>"This bar is still in play"</h2><BowedOut bar={@bar}/></hgroup>
        } else {
          <BarResult bar={@bar}/>
        }
      </header>
      <SteelBar bar={@bar} moves={@bar.history[..@shown].map(turn => turn.move)} on.aim={}/>
      <div class="scrubber">
        <button
          class="icon"
          aria-label="Previous move"
          disabled={@shown == 0}
          on.click={@rewound_to = @shown - 1}
        >
          <Icon name={icons.step_back}/>
        </button>
        <input
          type="range"
          aria-label="Moves shown"
          min="0"
          max={@bar.history.size}
          value={@shown}
          on.input={@rewound_to = value}
        />
        <button
          class="icon"
          aria-label="Next move"
          disabled={@shown == @bar.history.size}
          on.click={@rewound_to = @shown + 1}
        >
          <Icon name={icons.step_forward}/>
        </button>
        <p role="status">
          if @bar.history[..@shown].last() is some(turn) {
            "Move {@shown} of {@bar.history.size}: {wording.describe(@bar, turn)}."
          } else {
            "Before the first move."
          }
        </p>
      </div>
    </div>
    <MoveLog bar={@bar}/>
  </main>
}
