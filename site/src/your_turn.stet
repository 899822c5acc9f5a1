// Whether it's your turn, and the tab's title that says so.
import tab
import ../../src/bar_views { BarView }
import ../../src/workshops { Details }

pub fn is_your_turn(latest: read BarView?) -> Bool {
  latest is some(bar) and has_moves_to_make(bar) and bar.players[bar.seat].is_you
}

// Whether you still take turns of your own on this bar, and so can bow out of it.
pub fn has_moves_to_make(bar: BarView) -> Bool {
  bar.status == :in_play
    and bar.players.any(it => it.is_you and it.is_working and not it.has_bowed_out)
}

pub view WorkshopTitle(workshop: Details, latest: BarView?) {
  // A hidden tab doesn't follow changes, so it asks whose turn it is. Chrome slows a loop of bare
  // timers to once a minute, but not one that waits for a reply between them.
  task watch_for_turn {
    run while not tab.visible and not Server.session_ended

    loop {
      await sleep(3s)
      fresh = await Server.bar_views.latest(workshop.id) catch _ { none }
      if is_your_turn(fresh) != is_your_turn(latest) { Server.refresh() }
    }
  }

  <title>"{if is_your_turn(latest) { "Your turn · " } else { "" }}{workshop.name}"</title>
}
