// How a bar ended, and what each player scored.
import ../../src/bar_views { BarView }
import ./bowing_out { BowedOut }
import ./wording

pub view BarResult(bar: BarView, ...hgroup) {
  <hgroup ...>
    <h2>{wording.outcome(bar)}</h2>
    <p>{wording.scores(bar)}</p>
    if bar.contest is not none { <p>{wording.nerve(bar)}</p> }
    <BowedOut bar={bar}/>
  </hgroup>
}
