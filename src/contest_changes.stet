// How the saved contests may change. `State.rules` holds every mutation and job to each of these.
// None uses `Contest.caught_up`, so they can't share its mistakes.
import server/saved_state { Tx }
import ../share/limits { most_bars }
import ./contest { Contest }
import ./state { State }

pub fn host_starts_contests(before: State, after: State, tx: Tx) -> Bool {
  after.contests.all_changes(before.contests, ((id, number), old_contest, new_contest) => {
    (none, some(started)) = (old_contest, new_contest) else return true
    workshop = before.workshops.get(id) else return false
    first_bar = started.first_bar
    workshop.host_id == tx.user_id
      and number - 1 == before.contests.count_under(id)
      and before.open_contest(id) is none
      and started.length is 3 | 5 | 7
      and first_bar <= most_bars - started.length + 1
      and started == Contest(started.length, workshop.members, first_bar)
      and after.bars.has((id, first_bar))
      and not before.bars.has((id, first_bar))
  })
}

pub fn contests_stay(before: State, after: State) -> Bool {
  after.contests.all_changes(before.contests, ((id, _), old_contest, new_contest) => {
    was = old_contest else return true
    is_now = new_contest else return not after.workshops.has(id)
    was.is_open()
      and (is_now.length, is_now.entrants, is_now.first_bar)
        == (was.length, was.entrants, was.first_bar)
  })
}
