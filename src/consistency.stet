// How the saved rows agree with one another. It's proved that every change keeps `is_valid` true.
// Each part of it also has a function that tests a row, for when a new release starts.
import ./state { BarKey, State }

pub spec fn is_valid(db: State) -> Bool {
  (every id: Text { has_no_member_twice(db, id) })
    and (every key: BarKey { has_every_order(db, key) })
}

pub proof fn new_state_is_valid() { claim is_valid(State {}) }

// ## Members

spec fn has_no_member_twice(db: State, id: Str) -> Bool {
  if db.workshops.row(id) is some(workshop) { workshop.members.all_distinct(it => it) }
}

pub fn members_differ(db: State, id: Str) -> Bool {
  claim result == has_no_member_twice(db, id)

  workshop = db.workshops.get(id) else return true
  for i, member in workshop.members {
    if workshop.members[..i].has(member) { return false }
  }

  true
}

// ## Orders

spec fn has_every_order(db: State, key: BarKey) -> Bool {
  if db.bars.row(key) is some(bar) {
    every seat, player_id in bar.players { db.orders.row((key.0, key.1, seat))?.owner == player_id }
  }
}

pub fn is_dealt(db: State, key: BarKey) -> Bool {
  claim result == has_every_order(db, key)

  bar = db.bars.get(key) else return true
  for seat, player_id in bar.players {
    if db.orders.get((key.0, key.1, seat))?.owner != player_id { return false }
  }

  true
}
