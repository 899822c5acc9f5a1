// Proofs that a secret order makes no difference to what anyone else is sent. Each makes a call,
// swaps the order for another, and calls again. Nothing calls them.
//
// Each route of the game has one proof, which is named after it: that of `bars.play` is
// `bars_play`. For a new route, copy the proof of another query or mutation, and change its
// name, its parameters and its call. secrecy.tests fails until there's one of that name. A new job
// needs a proof too, like those under "The server's turns", but no test asks for that.
import server/backend { Now, Tx, User }
import server/saved_state { Operator }
import ../share/steel { Move }
import ./bar_views
import ./bars { Deal }
import ./contest { Contest }
import ./contest_scores { has_won, nerve_in, place_in, points_in }
import ./contest_views
import ./contests { Launch }
import ./departures { Removal }
import ./membership { NewCode }
import ./order { Order }
import ./server_turns
import ./standings
import ./state { BarKey, State }
import ./workshops { Opening }

// Each proof holds for any saved rows, any caller, any transaction and any swap.
pub data Trial { db: State, user: User, tx: Tx, swap: Swap }

// Another order, and the place where it's to be put.
pub data Swap { workshop_id: Text, number: Int, seat: Int, order: Order }

// Whether both calls ended alike.
pub type Alike = ProofOnly<Bool>

// ## Queries

pub fn bar_views_latest(trial: Trial, now: Now, id: Text) -> Alike {
  claim result

  trial.reads_alike((user, db) => bar_views.latest(user, db, now, id))
}

pub fn bar_views_numbered(trial: Trial, now: Now, id: Text, number: Int) -> Alike {
  claim result

  trial.reads_alike((user, db) => bar_views.numbered(user, db, now, id, number))
}

pub fn contest_views_current(trial: Trial, id: Text) -> Alike {
  claim result

  trial.reads_alike((user, db) => contest_views.current(user, db, id))
}

pub fn contest_views_list(trial: Trial, id: Text) -> Alike {
  claim result

  trial.reads_alike((user, db) => contest_views.list(user, db, id))
}

pub fn contest_views_numbered(trial: Trial, id: Text, number: Int) -> Alike {
  claim result

  trial.reads_alike((user, db) => contest_views.numbered(user, db, id, number))
}

pub fn membership_invitation(trial: Trial, code: Text) -> Alike {
  claim result

  trial.reads_alike((user, db) => membership.invitation(user, db, code))
}

pub fn standings_list(trial: Trial, id: Text) -> Alike {
  claim result

  trial.reads_alike((user, db) => standings.list(user, db, id))
}

pub fn workshops_details(trial: Trial, now: Now, id: Text) -> Alike {
  claim result

  trial.reads_alike((user, db) => workshops.details(user, db, now, id))
}

pub fn workshops_mine(trial: Trial) -> Alike {
  claim result

  trial.reads_alike((user, db) => workshops.mine(user, db))
}

// ## Mutations
// One that draws random numbers first is proved by the change that it saves, for any draw.

pub fn bars_bow_out(trial: Trial, id: Text, number: Int) -> Alike {
  claim result

  trial.writes_alike((user, db, _) => bars.bow_out(user, edit db, id, number))
}

pub fn bars_play(trial: Trial, id: Text, number: Int, moves_seen: Int, move: Move) -> Alike {
  claim result

  trial.writes_alike((user, db, tx) => {
    bars.play(user, edit db, edit tx, id, number, moves_seen, move)
  })
}

pub fn bars_scrap(trial: Trial, id: Text, number: Int) -> Alike {
  claim result

  trial.writes_alike((user, db, tx) => bars.scrap(user, edit db, edit tx, id, number))
}

pub fn bars_start(trial: Trial, deal: Deal) -> Alike {
  claim result

  trial.writes_alike((user, db, tx) => deal.save(user, edit db, edit tx))
}

pub fn contests_start(trial: Trial, launch: Launch) -> Alike {
  claim result

  trial.writes_alike((user, db, tx) => launch.save(user, edit db, edit tx))
}

pub fn contests_vote(trial: Trial, id: Text, last_bar: Int, is_for: Bool) -> Alike {
  claim result

  trial.writes_alike((user, db, _) => contests.vote(user, edit db, id, last_bar, is_for))
}

pub fn departures_hand_over(trial: Trial, id: Text, member_id: Text) -> Alike {
  claim result

  trial.writes_alike((user, db, _) => departures.hand_over(user, edit db, id, member_id))
}

pub fn departures_leave(trial: Trial, id: Text) -> Alike {
  claim result

  trial.writes_alike((user, db, _) => departures.leave(user, edit db, id))
}

pub fn departures_remove(trial: Trial, removal: Removal) -> Alike {
  claim result

  trial.writes_alike((user, db, tx) => removal.save(user, edit db, edit tx))
}

pub fn departures_take_over(trial: Trial, id: Text) -> Alike {
  claim result

  trial.writes_alike((user, db, tx) => departures.take_over(user, edit db, edit tx, id))
}

pub fn membership_add_apprentice(trial: Trial, id: Text) -> Alike {
  claim result

  trial.writes_alike((user, db, _) => membership.add_apprentice(user, edit db, id))
}

pub fn membership_change_code(trial: Trial, new_code: NewCode) -> Alike {
  claim result

  trial.writes_alike((user, db, tx) => new_code.save(user, edit db, edit tx))
}

pub fn membership_join(trial: Trial, code: Text) -> Alike {
  claim result

  trial.writes_alike((user, db, _) => membership.join(user, edit db, code))
}

pub fn workshops_open(trial: Trial, opening: Opening) -> Alike {
  claim result

  trial.writes_alike((user, db, tx) => opening.save(user, edit db, edit tx))
}

// ## The server's turns

// An apprentice makes the same move whatever the others want.
pub fn apprentice_turn(trial: Trial, operator: Operator, key: BarKey) -> Alike fails nothing {
  claim result

  bar = trial.db.bars.get(key) else return proof_only(true)
  player_id = bar.torch_holder() else return proof_only(true)
  if bar.bowed_out.has(player_id) { return proof_only(true) }  // The next proof covers that.
  trial.turns_alike(operator, key, player_id)
}

// The quench for someone who has bowed out is the same whatever anyone wants. `viewer_id` can be
// anyone, so their own order is swapped too.
pub fn parting_turn(trial: Trial, operator: Operator, key: BarKey, viewer_id: Text) -> Alike
    fails nothing {
  claim result

  bar = trial.db.bars.get(key) else return proof_only(true)
  player_id = bar.torch_holder() else return proof_only(true)
  if not bar.bowed_out.has(player_id) { return proof_only(true) }  // The last proof covers that.
  trial.turns_alike(operator, key, viewer_id)
}

// ## What "alike" means

// The reply or refusal is the same.
fn Trial.reads_alike<T, E>(self, query: fn(User, State) -> T fails E) -> Alike fails nothing {
  other_db = swap_if_secret(@db, @user.id, @swap)
  reply = outcome(() => query(@user, @db))
  other_reply = outcome(() => query(@user, other_db))
  proof_only(identical(reply, other_reply))
}

// The reply or refusal is the same, and so is every table that can be read without a check.
fn Trial.writes_alike<T, E>(self, write: fn(User, edit State, edit Tx) -> T fails E) -> Alike
    fails nothing {
  var db = copy @db, other_db = swap_if_secret(@db, @user.id, @swap)
  var tx = copy @tx, other_tx = copy @tx

  // allow(lost-edit): both calls are dry runs.
  (reply, other_reply) = (
    outcome(() => write(@user, edit db, edit tx)),
    outcome(() => write(@user, edit other_db, edit other_tx)),
  )

  proof_only(
    identical(reply, other_reply)
      and identical(db.names, other_db.names)
      and identical(db.workshops, other_db.workshops)
      and identical(db.bars, other_db.bars)
      and identical(db.contests, other_db.contests)
  )
}

// The server's turn leaves the same bars and contests, whatever is secret from this viewer.
fn Trial.turns_alike(self, operator: Operator, key: BarKey, viewer_id: Str) -> Alike {
  saved = after_turn(copy @db, copy @tx, operator, key)
  other_saved = after_turn(swap_if_secret(@db, viewer_id, @swap), copy @tx, operator, key)
  proof_only(
    identical(saved?.bars, other_saved?.bars) and identical(saved?.contests, other_saved?.contests)
  )
}

fn after_turn(take db: State, take tx: Tx, operator: Operator, key: BarKey) -> State? {
  // allow(lost-edit): it's a dry run.
  server_turns.take_turn(edit db, edit tx, operator, key) catch _ { return none }
  db
}

// A refusal could give a secret away too, so those are compared as well.
type Outcome<T, E> = replied(T) | refused(E)

fn outcome<T, E>(call: fn() -> T fails E) -> Outcome<T, E> {
  :replied(call() catch refusal { return :refused(refusal) })
}

// ## The swap

// Returns the rows with the swap made, if that order is secret from this person. It is if it's
// someone else's, and its bar isn't finished.
fn swap_if_secret(db: State, person_id: Str, swap: Swap) -> State {
  // So it changes nobody's score in any contest, as the proofs of the standings and contests need.
  claim every id: Text {
    every contest: Contest {
      every player_id: Text {
        points_in(result, id, contest, player_id) == points_in(db, id, contest, player_id)
          and nerve_in(result, id, contest, player_id) == nerve_in(db, id, contest, player_id)
          and place_in(result, id, contest, player_id) == place_in(db, id, contest, player_id)
          and has_won(result, id, contest, player_id) == has_won(db, id, contest, player_id)
      }
    }
  }

  var other = copy db
  key = (swap.workshop_id, swap.number, swap.seat)
  is_finished = db.bars.get((swap.workshop_id, swap.number))?.status == :finished
  if db.order_owner(key) is some(owner) and owner != person_id and not is_finished {
    other.swap_order(key, owner, swap.order)
  }

  prove every id: Text {
    every contest: Contest {
      every player_id: Text {
        points_in(other, id, contest, player_id) == points_in(db, id, contest, player_id)
          and nerve_in(other, id, contest, player_id) == nerve_in(db, id, contest, player_id)
      }
    }
  }

  other
}
