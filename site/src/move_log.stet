// Every move on a bar, newest first. It's how you work out what the others want.
import icons { Icon }
import ../../src/bar_views { BarView }
import ./wording

pub view MoveLog(bar: BarView) {
  <section class="stack">
    <h2>"Moves on bar {bar.number}"</h2>
    if bar.history.is_empty() {
      <p class="empty">"Nobody has moved yet."</p>
    } else {
      <ol class="moves" tabindex="0" aria-label="Moves">
        for i, turn in bar.history.reversed() key bar.history.size - i {
          <li>
            match turn.move {
              :torch(_) => <Icon name={icons.flame} class="torch"/>
              :quench(_) => <Icon name={icons.droplet} class="quench"/>
              :skip => <Icon name={icons.skip_forward}/>
            }
            <span class="holds-name">{wording.describe(bar, turn)}</span>
            <small class="muted">"Round {turn.round}"</small>
          </li>
        }
      </ol>
    }
  </section>
}
