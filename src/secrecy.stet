// Proofs that a secret order makes no difference to what anyone else is sent. Each asks a query,
// swaps the order for another, and asks again. Nothing calls them.
import server/backend { Now, User }
import server/private_rows { Private }
import ./bar_views
import ./order { Order }
import ./standings
import ./state { State }

// Another order, and the place where it's to be put.
pub data Swap { workshop_id: Text, number: Int, seat: Int, order: Order }

pub fn latest_keeps_secrets(
  edit db: State,
  user: User,
  now: Now,
  id: Text,
  swap: Swap,
) -> ProofOnly<Bool> fails nothing {
  claim result

  before = outcome(() => bar_views.latest(user, db, now, id))
  swap_if_secret(edit db, user, swap)
  after = outcome(() => bar_views.latest(user, db, now, id))
  proof_only(identical(before, after))
}

pub fn numbered_keeps_secrets(
  edit db: State,
  user: User,
  now: Now,
  id: Text,
  number: Int,
  swap: Swap,
) -> ProofOnly<Bool> fails nothing {
  claim result

  before = outcome(() => bar_views.numbered(user, db, now, id, number))
  swap_if_secret(edit db, user, swap)
  after = outcome(() => bar_views.numbered(user, db, now, id, number))
  proof_only(identical(before, after))
}

pub fn standings_keep_secrets(edit db: State, user: User, id: Text, swap: Swap) -> ProofOnly<Bool>
    fails nothing {
  claim result

  before = outcome(() => standings.list(user, db, id))
  swap_if_secret(edit db, user, swap)
  after = outcome(() => standings.list(user, db, id))
  proof_only(identical(before, after))
}

// An order is secret from `user` if it's someone else's and its bar isn't finished.
fn swap_if_secret(edit db: State, user: User, swap: Swap) {
  key = (swap.workshop_id, swap.number, swap.seat)
  stored = db.orders.get(key) else return
  if stored.owner != user.id and db.bars.get((swap.workshop_id, swap.number))?.status != :finished {
    db.orders.put(key, Private(stored.owner, swap.order))
  }
}

// A refusal could give a secret away too, so those are compared as well.
type Outcome<T, E> = replied(T) | refused(E)

fn outcome<T, E>(query: fn() -> T fails E) -> Outcome<T, E> {
  :replied(query() catch refusal { return :refused(refusal) })
}
