// Who may see and do what. Queries and mutations get their rows from these functions, and don't
// test the user themselves.
import calls
import server/backend { Tx, User }
import server/private_rows
import ../share/limits { most_workshops, takeover_days }
import ./apprentice
import ./bar { Bar }
import ./contest { Contest }
import ./invitation_code
import ./order { Order }
import ./state { BarKey, State }
import ./workshop { Workshop }

// Someone who belongs to a workshop. Only this module can make one, so a function that takes one
// can't be called for a stranger.
pub check Member {
  pub readonly id: Text,
  pub readonly workshop_id: Text,
  pub readonly workshop: Workshop,
}

pub spec fn is_member(db: State, person_id: Str, workshop_id: Str) -> Bool {
  db.workshops.row(workshop_id) is some(saved) and saved.members.has(person_id)
}

pub spec fn hosts(db: State, person_id: Str, workshop_id: Str) -> Bool {
  db.workshops.row(workshop_id)?.host_id == person_id
}

// A stranger gets the same answer as for a workshop that doesn't exist.
pub fn member(db: State, user: User, workshop_id: Str) -> Member {
  claim succeeds == is_member(db, user.id, workshop_id)
  claim if succeeds { result.id == user.id and result.workshop_id == workshop_id }

  if db.workshops.get(workshop_id) is some(workshop) and workshop.members.has(user.id) {
    return Member { id: user.id, workshop_id, workshop }
  }

  fail calls.not_found("You aren't in this workshop. To join one, ask for its invitation.")
}

// Gives the newest workshop first.
pub fn memberships(db: State, user: User) -> List<Member> {
  ids = db.workshops.all_with_key(it => it.member, user.id).reversed().keys()
  ids.map(id => member(db, user, id))
}

pub fn Member.is_host(self) -> Bool { @workshop.host_id == @id }

// `deed` finishes the sentence "Only the host can".
pub fn host(db: State, user: User, workshop_id: Str, deed: Str) -> Member {
  me = member(db, user, workshop_id)
  if not me.is_host() { fail calls.forbidden("Only the host can {deed}.") }
  me
}

// Returns why this member may not take over as host, or none if they may.
pub fn takeover_refusal(db: State, me: Member, now: Moment) -> Text? {
  (_, latest) = latest_bar(db, me) else return "Nobody can take over before the first bar."
  if not latest.players.has(me.id) or apprentice.is_apprentice(me.id) {
    return "Only someone who was dealt into the latest bar can take over."
  }

  if now - latest.changed_at >= 24h * takeover_days { return none }
  "You can only take over once the latest bar has gone {takeover_days} days without a change."
}

pub spec fn may_take_over(db: State, person_id: Str, workshop_id: Str, now: Moment) -> Bool {
  number = db.bars.count_in(:under(workshop_id))
  is_member(db, person_id, workshop_id)
    and not apprentice.is_apprentice(person_id)
    and 0 <= number <= Int.max_value()
    and db.bars.row((workshop_id, number)) is some(latest)
    and latest.players.has(person_id)
    and now - latest.changed_at >= 24h * takeover_days
}

// Whoever has a workshop's code may look in at the door, and join. Returns its id too.
pub fn invited_to(db: State, code: Str) -> (Text, Workshop) {
  spec tidied = invitation_code.tidy(code)
  claim if succeeds {
    db.workshops.row(result.0) == result.1 and result.1.code == tidied
  } else {
    every id: Text { db.workshops.row(id)?.code != tidied }
  }

  db.workshops.find(it => it.code, invitation_code.tidy(code)) else fail calls.not_found(
    "No workshop has that code. It may have changed, so ask your friend for it again."
  )
}

// Call this before someone opens or joins a workshop.
pub fn check_may_enter_another(db: State, user: User) {
  if db.workshop_count(user.id) >= most_workshops {
    fail calls.invalid("You're in {most_workshops} workshops, which is the limit. Leave one first.")
  }
}

// ## Bars
// Every member may see all of a bar, apart from its orders.

pub fn bar(db: State, me: Member, number: Int) -> Bar {
  db.bars.get((me.workshop_id, number)) else fail calls.not_found("There's no such bar.")
}

pub fn bar_count(db: State, me: Member) -> Int { db.bars.count_under(me.workshop_id) }

// Returns its number too.
pub fn latest_bar(db: State, me: Member) -> (Int, Bar)? {
  number = bar_count(db, me)
  (number, try db.bars.get((me.workshop_id, number)))
}

// Returns the workshop's bars with their numbers, oldest first.
pub fn bars(db: State, me: Member) -> List<(Int, Bar)> {
  claim every (number, saved) in result { db.bars.row((me.workshop_id, number)) == saved }
  claim every number: Int {
    if db.bars.row((me.workshop_id, number)) is not none { result.any(it => it.0 == number) }
  }

  claim result.all_distinct(it => it.0)

  db.bars.all().under(me.workshop_id).to_list().map((((_, number), saved)) => (number, copy saved))
}

// Returns each seat's order, or none for those that are secret from this member.
pub fn orders(db: State, me: Member, number: Int) -> List<Order?> {
  saved = db.bars.get((me.workshop_id, number)) else return []
  seats = List.filled_by(saved.players.size, seat => seat)
  seats.map(seat => order_at(db, me, number, seat))
}

pub fn order_at(db: State, me: Member, number: Int, seat: Int) -> Order? {
  // A member always sees their own order, and someone else's just when the bar is finished.
  claim (result is not none)
    == (db.sealed_order((me.workshop_id, number, seat)) is some(row)
      and (row.owner == me.id or db.bars.row((me.workshop_id, number))?.status == :finished))
  claim result == visible_order(db, me.id, (me.workshop_id, number), seat)

  key = (me.workshop_id, number, seat)
  owner = try db.order_owner(key)
  is_finished = db.bars.get((me.workshop_id, number))?.status == :finished
  db.read_order(key, private_rows.read_as(if is_finished { owner } else { me.id }))
}

// The order that was dealt to a seat, if this person may see it.
pub spec fn visible_order(db: State, person_id: Str, key: BarKey, seat: Int) -> Order? {
  row = try db.sealed_order((key.0, key.1, seat))
  if row.owner != person_id and db.bars.row(key)?.status != :finished { return none }
  row.read(private_rows.read_as(row.owner))
}

// Returns a seat's order if it belongs to whoever this change is for. An apprentice plays from
// this.
pub fn own_order(db: State, tx: Tx, key: BarKey, seat: Int) -> Order? {
  claim if result is not none { db.sealed_order((key.0, key.1, seat))?.owner == tx.user_id }

  db.read_order((key.0, key.1, seat), private_rows.read_as(tx.user_id))
}

// ## Contests
// Every member may see all of a contest, whether or not they're in it.

pub fn contest(db: State, me: Member, number: Int) -> Contest {
  db.contests.get((me.workshop_id, number)) else fail calls.not_found("There's no such contest.")
}

pub fn contest_count(db: State, me: Member) -> Int { db.contests.count_under(me.workshop_id) }

// Returns the number of the contest in which a bar counted, if it did.
pub fn contest_counting(db: State, me: Member, bar_number: Int) -> Int? {
  db.contests.all_with_key(it => it.counted, (me.workshop_id, bar_number)).keys().first()?.1
}

// Returns the open contest and its number, if this member may vote to call it off.
pub fn contest_to_vote_on(db: State, me: Member) -> (Int, Contest) {
  (number, open) = db.open_contest(me.workshop_id) else fail calls.invalid("No contest is open.")
  if not open.voters(me.workshop.members).has(me.id) {
    fail calls.forbidden("You joined after this contest began, so you have no vote in it.")
  }

  (number, open)
}

// Returns its number too.
pub fn latest_contest(db: State, me: Member) -> (Int, Contest)? {
  number = contest_count(db, me)
  (number, try db.contests.get((me.workshop_id, number)))
}

// Returns the workshop's contests with their numbers, oldest first.
pub fn contests(db: State, me: Member) -> List<(Int, Contest)> {
  claim every (number, saved) in result { db.contests.row((me.workshop_id, number)) == saved }
  claim every number: Int {
    if db.contests.row((me.workshop_id, number)) is not none { result.any(it => it.0 == number) }
  }

  claim result.all_distinct(it => it.0)

  rows = db.contests.all().under(me.workshop_id).to_list()
  rows.map((((_, number), saved)) => (number, copy saved))
}
