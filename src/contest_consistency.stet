// How the saved contests agree with their bars and members. As in consistency.stet, it's proved
// that every change keeps `is_valid` true, and `first_fault` tests it when a new release starts.
import ../share/limits { most_bars }
import ./apprentice
import ./contest { Contest }
import ./state { ContestKey, State }

pub spec fn is_valid(db: State) -> Bool {
  opaque
  every key: ContestKey { agrees(db, key) }
}

pub spec fn agrees(db: State, key: ContestKey) -> Bool {
  has_its_place(db, key) and counts_its_bars(db, key) and is_not_overdue(db, key)
}

// All is valid, except that this workshop's open contest may have yet to take in its latest bar,
// its members or its votes. `State.update_contest` then makes it valid.
pub spec fn is_only_behind_in(db: State, workshop_id: Str) -> Bool {
  opaque
  every key: ContestKey {
    if key.0 == workshop_id and db.contests.row(key) is some(contest) and contest.is_open() {
      key.1 == db.contests.count_in(:under(workshop_id))
        and key.1 >= 1
        and counts_earlier_bars(db, workshop_id, contest)
    } else {
      agrees(db, key)
    }
  }
}

spec fn counts_earlier_bars(db: State, workshop_id: Str, contest: Contest) -> Bool {
  latest = db.bars.count_in(:under(workshop_id))
  contest.first_bar <= latest and contest.counted.all_distinct(it => it) and every number: Int {
    counts = contest.first_bar <= number <= latest
      and db.bars.row((workshop_id, number))?.status == :finished
    contest.counted.has(number) == counts or (number == latest and counts)
  }
}

pub proof fn new_state_is_valid() { claim is_valid(State()) }

pub table Fault   | rule: Literal {
  out_of_sequence | "only the latest contest is open, and it's on the latest bar"
  miscounted      | "a contest counts each bar that finished while it was open, once, and no other"
  overdue         | "a contest's votes lapse, and it's called off, as soon as that's due"
}

// This walks all the contests.
pub fn first_fault(db: State) -> Fault? {
  claim (result is none) == is_valid(db)

  keys = db.contests.all().keys()
  if not keys.all(key => is_in_sequence(db, key)) { return :out_of_sequence }
  prove every key: ContestKey { has_its_place(db, key) }
  if not keys.all(key => count_agrees(db, key)) { return :miscounted }
  prove every key: ContestKey { counts_its_bars(db, key) }
  if not keys.all(key => is_on_time(db, key)) { return :overdue }
  prove every key: ContestKey { is_not_overdue(db, key) }
  none
}

// ## Numbers

spec fn has_its_place(db: State, key: ContestKey) -> Bool {
  (id, number) = key
  (count, bar_count) = (db.contests.count_in(:under(id)), db.bars.count_in(:under(id)))
  if db.contests.row(key) is some(contest) {
    db.bars.row((id, contest.last_bar)) is some(last)
      and 1 <= number <= count
      and contest.first_bar <= contest.last_bar
      and if contest.is_open() {
        number == count and contest.last_bar == bar_count
      } else {
        last.status != :in_play
      }
  }
}

fn is_in_sequence(db: State, key: ContestKey) -> Bool {
  claim result == has_its_place(db, key)

  (id, number) = key
  contest = db.contests.get(key) else return true
  last = db.bars.get((id, contest.last_bar)) else return false
  count = db.contests.count_under(id)
  if not (1 <= number <= count and contest.first_bar <= contest.last_bar) { return false }
  if not contest.is_open() { return last.status != :in_play }
  number == count and contest.last_bar == db.bars.count_under(id)
}

// ## Bars

spec fn counts_its_bars(db: State, key: ContestKey) -> Bool {
  if db.contests.row(key) is some(contest) {
    contest.counted.all_distinct(it => it) and every number: Int {
      contest.counted.has(number)
        == (contest.first_bar <= number <= contest.last_bar
          and db.bars.row((key.0, number))?.status == :finished)
    }
  }
}

fn count_agrees(db: State, key: ContestKey) -> Bool {
  claim result == counts_its_bars(db, key)

  contest = db.contests.get(key) else return true
  (first, last, counted) = (contest.first_bar, contest.last_bar, contest.counted)
  for i, number in counted {
    if not (first <= number <= last) or counted[..i].has(number) { return false }
  }

  for number in first..=last {
    is_finished = db.bars.get((key.0, number))?.status == :finished
    if counted.has(number) != is_finished { return false }
  }

  true
}

// ## Votes

// While a bar is in play, nobody has voted. Between bars only members have, some voter hasn't, and
// no scrap has left the contest without room.
spec fn is_not_overdue(db: State, key: ContestKey) -> Bool {
  if db.contests.row(key) is some(contest) and contest.is_open() {
    db.workshops.row(key.0) is some(workshop)
      and db.bars.row((key.0, contest.last_bar)) is some(last)
      and if last.status == :in_play {
        contest.votes.is_empty()
      } else {
        (every id in contest.votes { workshop.members.has(id) })
          and (any id in contest.entrants {
            workshop.members.has(id)
              and not apprentice.is_apprentice(id)
              and not contest.votes.has(id)
          })
          and (last.status != :scrapped
            or contest.last_bar + contest.length - contest.counted.size <= most_bars)
      }
  }
}

fn is_on_time(db: State, key: ContestKey) -> Bool {
  claim result == is_not_overdue(db, key)

  contest = db.contests.get(key) else return true
  if not contest.is_open() { return true }
  members = db.workshops.get(key.0)?.members else return false
  last = db.bars.get((key.0, contest.last_bar)) else return false
  if last.status == :in_play { return contest.votes.is_empty() }
  has_room = contest.length - contest.counted.size <= most_bars - contest.last_bar
  contest.votes.all(id => members.has(id))
    and contest.voters(members).any(id => not contest.votes.has(id))
    and (last.status != :scrapped or has_room)
}
