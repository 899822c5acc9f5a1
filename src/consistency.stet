// How the saved rows agree with one another. It's proved that every change keeps `is_valid` true.
// Each part of it also has a function that tests a row, for when a new release starts.
import ../share/steel
import ./access
import ./state { BarKey, State }

pub spec fn is_valid(db: State) -> Bool {
  opaque
  (every id: Text { has_no_member_twice(db, id) })
    and (every key: BarKey {
      db.has_every_order(key)
        and has_its_number(db, key)
        and has_its_players(db, key)
        and has_true_history(db, key)
    })
}

pub proof fn new_state_is_valid() { claim is_valid(State()) }

pub table Fault   | rule: Literal {
  member_twice    | "nobody is in a workshop twice"
  player_gone     | "a player stays in the workshop while their bar is in play"
  out_of_sequence | "bars are numbered from 1, and only the latest is in play"
  order_missing   | "every seat has its player's order"
  false_history   | "a bar's history replays to its steel"
}

// This walks all the rows.
pub fn first_fault(db: State) -> Fault? {
  claim (result is none) == is_valid(db)

  (ids, keys) = (db.workshops.all().keys(), db.bars.all().keys())
  if not ids.all(id => members_differ(db, id)) { return :member_twice }
  prove every id: Text { has_no_member_twice(db, id) }
  if not keys.all(key => players_are_members(db, key)) { return :player_gone }
  prove every key: BarKey { has_its_players(db, key) }
  if not keys.all(key => is_in_sequence(db, key)) { return :out_of_sequence }
  prove every key: BarKey { has_its_number(db, key) }
  if not keys.all(key => is_dealt(db, key)) { return :order_missing }
  prove every key: BarKey { db.has_every_order(key) }
  if not keys.all(key => replays_to_its_steel(db, key)) { return :false_history }
  prove every key: BarKey { has_true_history(db, key) }
  none
}

// ## Members

spec fn has_no_member_twice(db: State, id: Str) -> Bool {
  if db.workshops.row(id) is some(workshop) { workshop.members.all_distinct(it => it) }
}

fn members_differ(db: State, id: Str) -> Bool {
  claim result == has_no_member_twice(db, id)

  workshop = db.workshops.get(id) else return true
  for i, member in workshop.members {
    if workshop.members[..i].has(member) { return false }
  }

  true
}

// A bar belongs to a workshop, and while it's in play, its players are still members.
spec fn has_its_players(db: State, key: BarKey) -> Bool {
  if db.bars.row(key) is some(bar) {
    db.workshops.row(key.0) is some(workshop)
      and if bar.status == :in_play {
        every player_id in bar.players { workshop.members.has(player_id) }
      }
  }
}

fn players_are_members(db: State, key: BarKey) -> Bool {
  claim result == has_its_players(db, key)

  bar = db.bars.get(key) else return true
  workshop = db.workshops.get(key.0) else return false
  bar.status != :in_play or bar.players.all(player_id => workshop.members.has(player_id))
}

// ## Numbers

// The latest bar is found by counting a workshop's bars, and no other can be in play.
spec fn has_its_number(db: State, key: BarKey) -> Bool {
  (id, number) = key
  count = db.bars.count_in(:under(id))
  if db.bars.row(key) is some(bar) {
    1 <= number <= count and (number == count or bar.status != :in_play)
  }
}

fn is_in_sequence(db: State, key: BarKey) -> Bool {
  claim result == has_its_number(db, key)

  (id, number) = key
  bar = db.bars.get(key) else return true
  count = db.bars.count_under(id)
  1 <= number <= count and (number == count or bar.status != :in_play)
}

// ## Orders

fn is_dealt(db: State, key: BarKey) -> Bool {
  claim result == db.has_every_order(key)

  bar = db.bars.get(key) else return true
  for seat, player_id in bar.players {
    if db.order_owner((key.0, key.1, seat)) != player_id { return false }
  }

  true
}

// So a player is never without their order, and the standings never lack one.
pub proof fn orders_can_be_seen(db: State, person_id: Str, key: BarKey, seat: Size) {
  claim if is_valid(db) and db.bars.row(key) is some(bar) and seat < bar.players.size {
    (access.visible_order(db, person_id, key, seat) is not none)
      == (bar.players[seat] == person_id or bar.status == :finished)
  }
}

// ## Histories

spec fn has_true_history(db: State, key: BarKey) -> Bool {
  if db.bars.row(key) is some(bar) { bar.follows_history() }
}

fn replays_to_its_steel(db: State, key: BarKey) -> Bool {
  claim result == has_true_history(db, key)

  bar = db.bars.get(key) else return true
  steel.replay(bar.sections.size, bar.history.map(turn => turn.move)) == bar.sections
}
