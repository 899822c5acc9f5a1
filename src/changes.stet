// How the saved rows may change. `State.rules` holds every mutation and job to each of these.
import server/saved_state { Tx }
import ../share/limits { most_bars, most_workshops, patience, takeover_days }
import ../share/steel { Section }
import ./apprentice
import ./bar { Bar }
import ./state { State }
import ./workshop { Workshop }

// ## Workshops

pub fn opener_hosts(before: State, after: State, tx: Tx) -> Bool {
  after.workshops.all_changes(before.workshops, (_, old_workshop, workshop) => {
    old_workshop is not none or workshop?.host_id == tx.user_id
  })
}

pub fn host_runs_workshop(before: State, after: State, tx: Tx) -> Bool {
  after.workshops.all_changes(before.workshops, (id, old_workshop, workshop) => {
    was = old_workshop else return true
    was.host_id == tx.user_id
      or workshop == was.without(tx.user_id)
      or (not was.is_full() and workshop == was.with_member(tx.user_id))
      or (workshop is some(is_now) and is_takeover(before, id, was, is_now, tx))
  })
}

// These three limit the host as well, whom the rule above lets do anything.

pub fn host_changes_fairly(before: State, after: State, tx: Tx) -> Bool {
  after.workshops.all_changes(before.workshops, (id, old_workshop, new_workshop) => {
    (some(was), some(is_now)) = (old_workshop, new_workshop) else return true
    if is_now.host_id == was.host_id { return true }
    if was.host_id != tx.user_id { return is_takeover(before, id, was, is_now, tx) }
    only_moves_job(was, is_now) or was.without(tx.user_id) == is_now
  })
}

pub fn people_join_themselves(before: State, after: State, tx: Tx) -> Bool {
  after.workshops.all_changes(before.workshops, (_, old_workshop, new_workshop) => {
    workshop = new_workshop else return true
    workshop.members.all(
      id => old_workshop?.members.has(id) == true or is_self_or_apprentice(id, tx)
    )
  })
}

pub fn last_person_closes(before: State, after: State, tx: Tx) -> Bool {
  after.workshops.all_changes(before.workshops, (_, old_workshop, new_workshop) => {
    (some(was), none) = (old_workshop, new_workshop) else return true
    was.members.all(id => is_self_or_apprentice(id, tx))
  })
}

// This doesn't use `access.takeover_refusal`, so it can't share its mistakes.
fn is_takeover(before: State, id: Text, was: Workshop, is_now: Workshop, tx: Tx) -> Bool {
  latest = before.bars.get((id, before.bars.count_under(id))) else return false
  is_now.host_id == tx.user_id
    and only_moves_job(was, is_now)
    and latest.players.has(tx.user_id)
    and tx.now - latest.changed_at >= 24h * takeover_days
}

// A workshop's host is always one of its members, so the job goes to a person who is one already.
fn only_moves_job(was: Workshop, is_now: Workshop) -> Bool {
  (is_now.name, is_now.code, is_now.members) == (was.name, was.code, was.members)
    and not apprentice.is_apprentice(is_now.host_id)
}

fn is_self_or_apprentice(id: Str, tx: Tx) -> Bool {
  id == tx.user_id or apprentice.is_apprentice(id)
}

// ## Starting and keeping bars

pub fn host_starts_bars(before: State, after: State, tx: Tx) -> Bool {
  after.bars.all_changes(before.bars, ((id, number), old_bar, new_bar) => {
    if old_bar is not none { return true }
    before.workshops.get(id)?.host_id == tx.user_id
      and before.is_next_bar(id, number)
      and new_bar is some(bar)
      and bar.is_untouched()
      and bar.changed_at == tx.now
  })
}

// This doesn't use `Workshop.seating`, so it can't share its mistakes.
pub fn members_are_seated(before: State, after: State) -> Bool {
  after.bars.all_changes(before.bars, ((id, _), old_bar, new_bar) => {
    (none, some(bar)) = (old_bar, new_bar) else return true
    workshop = before.workshops.get(id) else return false
    bar.players.size == workshop.members.size
      and workshop.members.all(member => bar.players.has(member))
  })
}

// Whoever went first on one bar goes last on the next. If they've left, the first turn goes to
// whoever was next in line.
pub fn first_turn_passes(before: State, after: State) -> Bool {
  after.bars.all_changes(before.bars, ((id, number), old_bar, new_bar) => {
    (none, some(bar)) = (old_bar, new_bar) else return true
    if number <= 1 { return true }
    previous = before.bars.get((id, number - 1)) else return false
    workshop = before.workshops.get(id) else return false
    if workshop.members.has(previous.players[0]) {
      return bar.players.last() == previous.players[0]
    }

    next_in_line = previous.players.first_where(player_id => workshop.members.has(player_id))
    next_in_line is none or bar.players.first() == next_in_line
  })
}

pub fn bars_stay(before: State, after: State) -> Bool {
  after.bars.all_changes(
    before.bars,
    ((id, _), _, bar) => bar is not none or not after.workshops.has(id),
  )
}

// ## Limits
// Each limits what's added, so rows that are already over it can still be used.

// People only join by themselves, so no other person's count can have grown.
pub fn workshops_are_limited(before: State, after: State, tx: Tx) -> Bool {
  after.workshop_count(tx.user_id) <= max(most_workshops, before.workshop_count(tx.user_id))
}

pub fn bars_are_limited(before: State, after: State) -> Bool {
  after.bars.all_changes(
    before.bars,
    ((_, number), old_bar, _) => old_bar is not none or number <= most_bars,
  )
}

// ## The steel
// These don't use the code that plays a move, so they can't share its mistakes.

pub fn heat_stays(before: State, after: State) -> Bool {
  each_section(before, after, (_, was, is_now) => is_now.heat >= was.heat)
}

pub fn quenched_stays(before: State, after: State) -> Bool {
  each_section(before, after, (_, was, is_now) => not was.is_quenched or is_now == was)
}

pub fn owner_quenches(before: State, after: State, tx: Tx) -> Bool {
  each_section(
    before,
    after,
    (owner_id, was, is_now) => is_now.is_quenched == was.is_quenched or owner_id == tx.user_id,
  )
}

// ## Turns, scraps and bowing out
// Nor do these, apart from `play_is_fair`.

// Scrapping is for when someone has walked away, so the host can't use it to wipe out a match.
pub fn scraps_wait(before: State, after: State, tx: Tx) -> Bool {
  each_bar(before, after, (id, was, is_now) => {
    if is_now.status != :scrapped { return true }
    workshop = before.workshops.get(id) else return false
    has_rival = was.players.any(it => it != workshop.host_id and not apprentice.is_apprentice(it))
    not has_rival
      or (was.players[was.seat] != workshop.host_id and tx.now - was.changed_at >= patience)
  })
}

pub fn bows_are_own(before: State, after: State, tx: Tx) -> Bool {
  each_bar(before, after, (_, was, is_now) => {
    is_now.bowed_out.all(id => was.bowed_out.has(id) or id == tx.user_id)
      and was.bowed_out.all(id => is_now.bowed_out.has(id))
  })
}

// Once they've gone, their turn can't be used to heat anything, or be lost to a skip.
pub fn bowed_out_only_quench(before: State, after: State) -> Bool {
  each_bar(before, after, (_, was, is_now) => {
    if not was.bowed_out.has(was.players[was.seat]) or is_now.history == was.history { return true }
    own = [was.seat, was.seat + was.players.size]
    leftmost = own.first_where(position => was.sections[position].is_live()) else return false
    is_now.history.last()?.move == :quench(leftmost)
  })
}

pub fn play_is_fair(before: State, after: State, tx: Tx) -> Bool {
  each_bar(before, after, (id, was, is_now) => {
    workshop = before.workshops.get(id) else return false
    is_scrapping = was.status == :in_play and is_now == was.scrapped(tx.now)
    (workshop.host_id == tx.user_id and is_scrapping)
      or (workshop.members.has(tx.user_id)
        and (is_one_move(was, is_now, tx) or is_bowing_out(was, is_now, tx)))
  })
}

fn is_one_move(was: Bar, is_now: Bar, tx: Tx) -> Bool {
  turn = is_now.history.last() else return false
  is_allowed = was.refusal(tx.user_id, turn.move, tx.now) is none
    or (was.torch_holder() == tx.user_id and was.parting_quench() == turn.move)
  is_allowed and is_now == was.after(turn.move, tx.now)
}

fn is_bowing_out(was: Bar, is_now: Bar, tx: Tx) -> Bool {
  was.bow_out_refusal(tx.user_id) is none and is_now == was.with_bowed_out(tx.user_id)
}

// ## Helpers

// Tests each bar that was edited. `is_allowed` gets its workshop's id, and it before and after.
fn each_bar(before: State, after: State, is_allowed: fn(Str, Bar, Bar) -> Bool) -> Bool {
  after.bars.all_changes(before.bars, ((id, _), old_bar, new_bar) => match (old_bar, new_bar) {
    (some(was), some(is_now)) => is_allowed(id, was, is_now)
    else => true
  })
}

// Tests each section of those bars. `is_allowed` gets its owner's id, and it before and after.
fn each_section(
  before: State,
  after: State,
  is_allowed: fn(Str, Section, Section) -> Bool,
) -> Bool {
  each_bar(before, after, (_, was, is_now) => {
    if is_now.players != was.players { return false }
    for position, section in was.sections {
      if not is_allowed(was.owner_of(position), section, is_now.sections[position]) { return false }
    }

    true
  })
}
