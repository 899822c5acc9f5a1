// The last few bars that have ended, each of which leads to its replay.
import ../../src/bar_views { BarView }
import ./miniature { Miniature }
import ./wording

const most_shown = 4

pub view PastBars(latest: BarView) {
  live newest = if latest.status == :in_play { latest.number - 1 } else { latest.number }

  if @newest > 0 {
    <section class="stack past-bars">
      <h2>"Replay a bar"</h2>
      <ul class="tiles">
        for number in reverse max(1, @newest - most_shown + 1)..=@newest {
          <PastBar workshop_id={latest.workshop_id} number={number}/>
        }
      </ul>
    </section>
  }
}

pub view PastBar(workshop_id: Text, number: Int) {
  live loaded = Server.bar_views.numbered(workshop_id, number)

  <li class="card tile">
    <h3><a href="/workshops/{workshop_id}/bars/{number}">"Bar {number}"</a></h3>
    if @loaded is some(bar) {
      <Miniature
        colors={bar.sections.map(it => it.steel.color())}
        class.scrapped={bar.status == :scrapped}
      />
      <p class="muted">{wording.outcome(bar)}</p>
    }
  </li>
}
