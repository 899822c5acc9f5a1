// How the saved contests may change. `State.rules` holds every mutation and job to each of these.
// None uses `Contest.caught_up`, so they can't share its mistakes.
import server/saved_state { Tx }
import ../share/limits { most_bars }
import ./apprentice
import ./bar { Status }
import ./contest { Contest }
import ./state { State }

pub fn host_starts_contests(before: State, after: State, tx: Tx) -> Bool {
  after.contests.all_changes(before.contests, ((id, number), old_contest, new_contest) => {
    (none, some(started)) = (old_contest, new_contest) else return true
    workshop = before.workshops.get(id) else return false
    first_bar = started.first_bar
    workshop.host_id == tx.user_id
      and number - 1 == before.contests.count_under(id)
      and before.open_contest(id) is none
      and started.length is 3 | 5 | 7
      and first_bar <= most_bars - started.length + 1
      and started == Contest(started.length, workshop.members, first_bar)
      and after.bars.has((id, first_bar))
      and not before.bars.has((id, first_bar))
  })
}

pub fn contests_stay(before: State, after: State) -> Bool {
  after.contests.all_changes(before.contests, ((id, _), old_contest, new_contest) => {
    was = old_contest else return true
    is_now = new_contest else return not after.workshops.has(id)
    was.is_open()
      and (is_now.length, is_now.entrants, is_now.first_bar)
        == (was.length, was.entrants, was.first_bar)
      and is_now.last_bar == after.bars.count_under(id)
  })
}

// Someone else's vote only lapses, when a bar starts or they go.
pub fn votes_are_own(before: State, after: State, tx: Tx) -> Bool {
  each_contest(before, after, (id, was, is_now) => {
    is_between_bars = latest_status(after, id) != :in_play
    may_vote = is_between_bars and is_voter(after, id, was, tx.user_id)
    is_now.votes.all(it => was.votes.has(it) or (it == tx.user_id and may_vote))
      and was.votes.all(it => {
        is_now.votes.has(it) or it == tx.user_id or not is_between_bars or not is_in(after, id, it)
      })
  })
}

pub fn call_offs_are_due(before: State, after: State) -> Bool {
  each_contest(before, after, (id, _, is_now) => {
    if not is_now.is_called_off { return true }
    is_agreed =
      is_now.entrants.all(it => is_now.votes.has(it) or not is_voter(after, id, is_now, it))
    room = most_bars - after.bars.count_under(id)
    match latest_status(after, id) {
      some(:finished) => is_agreed
      some(:scrapped) => is_agreed or room < is_now.length - is_now.counted.size
      else => false
    }
  })
}

// Or the host could get round the rule above, by removing whoever hasn't voted.
pub fn entrants_stay(before: State, after: State, tx: Tx) -> Bool {
  after.workshops.all_changes(before.workshops, (id, old_workshop, new_workshop) => {
    (some(was), some(is_now)) = (old_workshop, new_workshop) else return true
    (_, open) = before.open_contest(id) else return true
    latest = before.bars.get((id, before.bars.count_under(id)))
    was.members.all(it => {
      is_now.members.has(it)
        or it == tx.user_id
        or not open.entrants.has(it)
        or latest?.was_walked_away_from(it) == true
    })
  })
}

fn is_voter(db: State, workshop_id: Str, contest: Contest, id: Str) -> Bool {
  contest.entrants.has(id) and not apprentice.is_apprentice(id) and is_in(db, workshop_id, id)
}

fn is_in(db: State, workshop_id: Str, id: Str) -> Bool {
  db.workshops.get(workshop_id)?.members.has(id) == true
}

fn latest_status(db: State, workshop_id: Str) -> Status? {
  db.bars.get((workshop_id, db.bars.count_under(workshop_id)))?.status
}

// Tests each contest that was edited. `is_allowed` gets its workshop's id, and it before and after.
fn each_contest(
  before: State,
  after: State,
  is_allowed: fn(Str, Contest, Contest) -> Bool,
) -> Bool {
  after.contests.all_changes(before.contests, ((id, _), old_contest, new_contest) => {
    (some(was), some(is_now)) = (old_contest, new_contest) else return true
    is_allowed(id, was, is_now)
  })
}
