// Proofs that a secret order makes no difference to what anyone else is sent. Each makes a call,
// swaps the order for another, and calls again. Nothing calls them. secrecy.tests lists the routes
// that they cover, and fails if the server has any other.
import calls
import error
import server/backend { Now, Tx, User }
import server/saved_state { Operator }
import ../share/steel { Move }
import ./bar_views
import ./bars
import ./contest { Contest }
import ./contest_scores { has_won, nerve_in, place_in, points_in }
import ./contest_views
import ./contests
import ./departures
import ./membership
import ./order { Order }
import ./server_turns
import ./standings
import ./state { BarKey, State }
import ./workshops

// Another order, and the place where it's to be put.
pub data Swap { workshop_id: Text, number: Int, seat: Int, order: Order }

// ## Queries

pub fn latest_keeps_secrets(
  edit db: State,
  user: User,
  now: Now,
  id: Text,
  swap: Swap,
) -> ProofOnly<Bool> fails nothing {
  claim result

  before = outcome(() => bar_views.latest(user, db, now, id))
  swap_if_secret(edit db, user.id, swap)
  after = outcome(() => bar_views.latest(user, db, now, id))
  proof_only(identical(before, after))
}

pub fn numbered_keeps_secrets(
  edit db: State,
  user: User,
  now: Now,
  id: Text,
  number: Int,
  swap: Swap,
) -> ProofOnly<Bool> fails nothing {
  claim result

  before = outcome(() => bar_views.numbered(user, db, now, id, number))
  swap_if_secret(edit db, user.id, swap)
  after = outcome(() => bar_views.numbered(user, db, now, id, number))
  proof_only(identical(before, after))
}

pub fn standings_keep_secrets(edit db: State, user: User, id: Text, swap: Swap) -> ProofOnly<Bool>
    fails nothing {
  claim result

  before = outcome(() => standings.list(user, db, id))
  swap_outside_contests(edit db, user.id, swap)
  after = outcome(() => standings.list(user, db, id))
  proof_only(identical(before, after))
}

pub fn current_contest_keeps_secrets(
  edit db: State,
  user: User,
  id: Text,
  swap: Swap,
) -> ProofOnly<Bool> fails nothing {
  claim result

  before = outcome(() => contest_views.current(user, db, id))
  swap_outside_contests(edit db, user.id, swap)
  after = outcome(() => contest_views.current(user, db, id))
  proof_only(identical(before, after))
}

pub fn numbered_contest_keeps_secrets(
  edit db: State,
  user: User,
  id: Text,
  number: Int,
  swap: Swap,
) -> ProofOnly<Bool> fails nothing {
  claim result

  before = outcome(() => contest_views.numbered(user, db, id, number))
  swap_outside_contests(edit db, user.id, swap)
  after = outcome(() => contest_views.numbered(user, db, id, number))
  proof_only(identical(before, after))
}

pub fn contest_list_keeps_secrets(
  edit db: State,
  user: User,
  id: Text,
  swap: Swap,
) -> ProofOnly<Bool> fails nothing {
  claim result

  before = outcome(() => contest_views.list(user, db, id))
  swap_outside_contests(edit db, user.id, swap)
  after = outcome(() => contest_views.list(user, db, id))
  proof_only(identical(before, after))
}

pub fn workshops_keep_secrets(
  edit db: State,
  user: User,
  now: Now,
  id: Text,
  code: Text,
  swap: Swap,
) -> ProofOnly<Bool> fails nothing {
  claim result

  before = (
    outcome(() => workshops.mine(user, db)),
    outcome(() => workshops.details(user, db, now, id)),
    outcome(() => membership.invitation(user, db, code)),
  )
  swap_if_secret(edit db, user.id, swap)
  after = (
    outcome(() => workshops.mine(user, db)),
    outcome(() => workshops.details(user, db, now, id)),
    outcome(() => membership.invitation(user, db, code)),
  )
  proof_only(identical(before, after))
}

// ## Mutations

pub type Write =
  | open(workshops.Opening)
  | play(id: Text, number: Int, moves_seen: Int, move: Move)
  | bow_out(id: Text, number: Int)
  | scrap(id: Text, number: Int)
  | start(bars.Deal)
  | start_contest(contests.Launch)
  | vote(id: Text, last_bar: Int, is_for: Bool)
  | leave(id: Text)
  | remove(departures.Removal)
  | hand_over(id: Text, member_id: Text)
  | take_over(id: Text)
  | join(code: Text)
  | change_code(membership.NewCode)
  | add_apprentice(id: Text)

pub fn writes_keep_secrets(
  edit db: State,
  user: User,
  edit tx: Tx,
  write: Write,
  swap: Swap,
) -> ProofOnly<Bool> fails nothing {
  claim result

  // These take long enough to need a proof each, below.
  if write is :open(_)
      | :play(_, _, _, _)
      | :bow_out(_, _)
      | :scrap(_, _)
      | :start(_)
      | :start_contest(_)
      | :vote(_, _, _)
      | :leave(_)
      | :remove(_)
      | :join(_)
      | :add_apprentice(_) {
    return proof_only(true)
  }

  ends_alike(edit db, user, edit tx, write, swap)
}

pub fn play_keeps_secrets(
  edit db: State,
  user: User,
  edit tx: Tx,
  id: Text,
  number: Int,
  moves_seen: Int,
  move: Move,
  swap: Swap,
) -> ProofOnly<Bool> fails nothing {
  claim result

  ends_alike(edit db, user, edit tx, :play(id, number, moves_seen, move), swap)
}

pub fn bow_out_keeps_secrets(
  edit db: State,
  user: User,
  edit tx: Tx,
  id: Text,
  number: Int,
  swap: Swap,
) -> ProofOnly<Bool> fails nothing {
  claim result

  ends_alike(edit db, user, edit tx, :bow_out(id, number), swap)
}

pub fn scrap_keeps_secrets(
  edit db: State,
  user: User,
  edit tx: Tx,
  id: Text,
  number: Int,
  swap: Swap,
) -> ProofOnly<Bool> fails nothing {
  claim result

  ends_alike(edit db, user, edit tx, :scrap(id, number), swap)
}

pub fn start_keeps_secrets(
  edit db: State,
  user: User,
  edit tx: Tx,
  deal: bars.Deal,
  swap: Swap,
) -> ProofOnly<Bool> fails nothing {
  claim result

  ends_alike(edit db, user, edit tx, :start(deal), swap)
}

pub fn start_contest_keeps_secrets(
  edit db: State,
  user: User,
  edit tx: Tx,
  launch: contests.Launch,
  swap: Swap,
) -> ProofOnly<Bool> fails nothing {
  claim result

  ends_alike(edit db, user, edit tx, :start_contest(launch), swap)
}

pub fn vote_keeps_secrets(
  edit db: State,
  user: User,
  edit tx: Tx,
  id: Text,
  last_bar: Int,
  is_for: Bool,
  swap: Swap,
) -> ProofOnly<Bool> fails nothing {
  claim result

  ends_alike(edit db, user, edit tx, :vote(id, last_bar, is_for), swap)
}

pub fn leave_keeps_secrets(
  edit db: State,
  user: User,
  edit tx: Tx,
  id: Text,
  swap: Swap,
) -> ProofOnly<Bool> fails nothing {
  claim result

  ends_alike(edit db, user, edit tx, :leave(id), swap)
}

pub fn open_keeps_secrets(
  edit db: State,
  user: User,
  edit tx: Tx,
  opening: workshops.Opening,
  swap: Swap,
) -> ProofOnly<Bool> fails nothing {
  claim result

  ends_alike(edit db, user, edit tx, :open(opening), swap)
}

pub fn remove_keeps_secrets(
  edit db: State,
  user: User,
  edit tx: Tx,
  removal: departures.Removal,
  swap: Swap,
) -> ProofOnly<Bool> fails nothing {
  claim result

  ends_alike(edit db, user, edit tx, :remove(removal), swap)
}

pub fn join_keeps_secrets(
  edit db: State,
  user: User,
  edit tx: Tx,
  code: Text,
  swap: Swap,
) -> ProofOnly<Bool> fails nothing {
  claim result

  ends_alike(edit db, user, edit tx, :join(code), swap)
}

pub fn add_apprentice_keeps_secrets(
  edit db: State,
  user: User,
  edit tx: Tx,
  id: Text,
  swap: Swap,
) -> ProofOnly<Bool> fails nothing {
  claim result

  ends_alike(edit db, user, edit tx, :add_apprentice(id), swap)
}

// The reply or refusal is the same, and so is every table that can be read without a check.
fn ends_alike(
  edit db: State,
  user: User,
  edit tx: Tx,
  write: Write,
  swap: Swap,
) -> ProofOnly<Bool> {
  var other_tx = copy tx
  (reply, saved) = attempt(copy db, edit tx, user, write)
  swap_if_secret(edit db, user.id, swap)
  (other_reply, other_saved) = attempt(copy db, edit other_tx, user, write)
  proof_only(
    identical(reply, other_reply)
      and identical(saved.names, other_saved.names)
      and identical(saved.workshops, other_saved.workshops)
      and identical(saved.bars, other_saved.bars)
      and identical(saved.contests, other_saved.contests)
  )
}

type WriteOutcome = saved(Text?) | refused(calls.CallError) | failed(error.Error)

fn attempt(take db: State, edit tx: Tx, user: User, write: Write) -> (WriteOutcome, State) {
  reply = make(edit db, edit tx, user, write) catch failure {
    return match failure {
      calls.CallError(refusal) => (:refused(refusal), db)
      error.Error(cause) => (:failed(cause), db)
    }
  }

  (:saved(reply), db)
}

fn make(edit db: State, edit tx: Tx, user: User, write: Write) -> Text? {
  match write {
    :open(opening) => return opening.save(user, edit db, edit tx)
    :play(id, number, moves_seen, move) =>
      bars.play(user, edit db, edit tx, id, number, moves_seen, move)
    :bow_out(id, number) => bars.bow_out(user, edit db, id, number)
    :scrap(id, number) => bars.scrap(user, edit db, edit tx, id, number)
    :start(deal) => deal.save(user, edit db, edit tx)
    :start_contest(launch) => launch.save(user, edit db, edit tx)
    :vote(id, last_bar, is_for) => contests.vote(user, edit db, id, last_bar, is_for)
    :leave(id) => departures.leave(user, edit db, id)
    :remove(removal) => removal.save(user, edit db, edit tx)
    :hand_over(id, member_id) => departures.hand_over(user, edit db, id, member_id)
    :take_over(id) => departures.take_over(user, edit db, edit tx, id)
    :join(code) => return membership.join(user, edit db, code)
    :change_code(new_code) => new_code.save(user, edit db, edit tx)
    :add_apprentice(id) => membership.add_apprentice(user, edit db, id)
  }

  none
}

// ## The server's turns

// An apprentice makes the same move whatever the others want.
pub fn apprentice_keeps_secrets(
  edit db: State,
  edit tx: Tx,
  operator: Operator,
  key: BarKey,
  swap: Swap,
) -> ProofOnly<Bool> fails nothing {
  claim result

  bar = db.bars.get(key) else return proof_only(true)
  player_id = bar.torch_holder() else return proof_only(true)
  if bar.bowed_out.has(player_id) { return proof_only(true) }  // The next proof covers that.
  turns_end_alike(edit db, edit tx, operator, key, player_id, swap)
}

// The quench for someone who has bowed out is the same whatever anyone wants. `viewer_id` can be
// anyone, so their own order is swapped too.
pub fn parting_quench_keeps_secrets(
  edit db: State,
  edit tx: Tx,
  operator: Operator,
  key: BarKey,
  viewer_id: Text,
  swap: Swap,
) -> ProofOnly<Bool> fails nothing {
  claim result

  bar = db.bars.get(key) else return proof_only(true)
  player_id = bar.torch_holder() else return proof_only(true)
  if not bar.bowed_out.has(player_id) { return proof_only(true) }
  turns_end_alike(edit db, edit tx, operator, key, viewer_id, swap)
}

fn turns_end_alike(
  edit db: State,
  edit tx: Tx,
  operator: Operator,
  key: BarKey,
  viewer_id: Str,
  swap: Swap,
) -> ProofOnly<Bool> {
  var other_tx = copy tx
  saved = after_turn(copy db, edit tx, operator, key)
  swap_if_secret(edit db, viewer_id, swap)
  other_saved = after_turn(copy db, edit other_tx, operator, key)
  proof_only(
    identical(saved?.bars, other_saved?.bars) and identical(saved?.contests, other_saved?.contests)
  )
}

fn after_turn(take db: State, edit tx: Tx, operator: Operator, key: BarKey) -> State? {
  server_turns.take_turn(edit db, edit tx, operator, key) catch _ { return none }
  db
}

// ## Helpers

// An order is secret from a person if it's someone else's and its bar isn't finished.
fn swap_if_secret(edit db: State, person_id: Str, swap: Swap) {
  key = (swap.workshop_id, swap.number, swap.seat)
  owner = db.order_owner(key) else return
  if owner != person_id and db.bars.get((swap.workshop_id, swap.number))?.status != :finished {
    db.swap_order(key, owner, swap.order)
  }
}

// The same swap. It isn't on a finished bar, so it changes nobody's score in any contest.
fn swap_outside_contests(edit db: State, person_id: Str, swap: Swap) {
  claim every id: Text {
    every contest: Contest {
      every player_id: Text {
        points_in(db, id, contest, player_id) == points_in(old db, id, contest, player_id)
          and nerve_in(db, id, contest, player_id) == nerve_in(old db, id, contest, player_id)
          and place_in(db, id, contest, player_id) == place_in(old db, id, contest, player_id)
          and has_won(db, id, contest, player_id) == has_won(old db, id, contest, player_id)
      }
    }
  }

  swap_if_secret(edit db, person_id, swap)
  prove every id: Text {
    every contest: Contest {
      every player_id: Text {
        points_in(db, id, contest, player_id) == points_in(old db, id, contest, player_id)
          and nerve_in(db, id, contest, player_id) == nerve_in(old db, id, contest, player_id)
      }
    }
  }
}

// A refusal could give a secret away too, so those are compared as well.
type Outcome<T, E> = replied(T) | refused(E)

fn outcome<T, E>(query: fn() -> T fails E) -> Outcome<T, E> {
  :replied(query() catch refusal { return :refused(refusal) })
}
