// Leaving a workshop, removing someone from it, and handing or taking over the host's job.
import calls
import server/backend { After, Tx, User }
import ./access { Member }
import ./apprentice
import ./consistency
import ./contest_consistency
import ./invitation_code
import ./state { State }
import ./workshop { Workshop }

export mutation leave(user: User, edit db: State, id: Text) {
  claim if succeeds { not access.is_member(db, user.id, id) }

  // `State.rules` asks these of every change, but they're too much for one search there.
  claim if succeeds and consistency.is_valid(old db) { consistency.is_valid(db) }
  claim if succeeds and consistency.is_valid(old db) and contest_consistency.is_valid(old db) {
    contest_consistency.is_valid(db)
  }

  me = access.member(db, user, id)
  if is_on_bar(db, me, me.id) {
    fail calls.invalid("You're on the bar that's in play. You can leave once it has ended.")
  }

  rest = me.workshop.without(me.id) else return db.delete_workshop(id)
  db.workshops.put(id, rest)
  prove if consistency.is_valid(old db) and contest_consistency.is_valid(old db) {
    contest_consistency.is_only_behind_in(db, id)
  }

  db.update_contest(id)
}

// A transaction can't draw the new invitation code, so that comes first.
export mutation remove(_user: User, id: Text, member_id: Text) -> After<Removal, ()> {
  After(Removal { workshop_id: id, member_id, new_code: invitation_code.draw() })
}

pub data Removal { workshop_id: Text, member_id: Text, new_code: Text }

pub Removal is backend.Change {
  fn save(self, user: User, edit db: State, edit _tx: Tx) {
    // They're out, and a person can't come back by the code that they have.
    claim if succeeds {
      db.workshops.row(@workshop_id) is some(saved)
        and not saved.members.has(@member_id)
        and (apprentice.is_apprentice(@member_id) or saved.code == @new_code)
    }

    // `State.rules` asks these of every change, but they're too much for one search there.
    claim if succeeds and consistency.is_valid(old db) { consistency.is_valid(db) }
    claim if succeeds and consistency.is_valid(old db) and contest_consistency.is_valid(old db) {
      contest_consistency.is_valid(db)
    }

    host = access.host(db, user, @workshop_id, "remove someone")
    check_is_other_member(host, @member_id)
    if is_on_bar(db, host, @member_id) {
      fail calls.invalid("They're on the bar that's in play. Finish it or scrap it first.")
    }

    if is_contending(db, host, @member_id) {
      fail calls.invalid(
        "They're in the open contest, so you can only remove them if they walked away from the latest bar."
      )
    }

    rest = host.workshop.without(@member_id) else panic("the host is still there")
    code = if apprentice.is_apprentice(@member_id) { rest.code } else { @new_code }
    db.workshops.put(@workshop_id, Workshop { ..rest, code })
    db.update_contest(@workshop_id)
  }
}

export mutation hand_over(user: User, edit db: State, id: Text, member_id: Text) {
  // An apprentice would never start a bar, or hand the job back.
  claim if succeeds {
    access.hosts(db, member_id, id) and not apprentice.is_apprentice(member_id)
  }

  host = access.host(db, user, id, "choose a new host")
  check_is_other_member(host, member_id)
  if apprentice.is_apprentice(member_id) { fail calls.invalid("An apprentice can't be the host.") }
  db.workshops.put(id, Workshop { ..host.workshop, host_id: member_id })
}

// For when the host has been lost. Taking over a second time changes nothing.
export mutation take_over(user: User, edit db: State, edit tx: Tx, id: Text) {
  claim succeeds == access.may_take_over(old db, user.id, id, tx.now)
  claim if succeeds { access.hosts(db, user.id, id) }

  // Only the host's job moves, as `State.rules` says of the workshop itself.
  claim db.workshops.differs_only_at(old db.workshops, id) and identical(db.bars, old db.bars)

  me = access.member(db, user, id)
  if access.takeover_refusal(db, me, tx.now) is some(reason) { fail calls.forbidden(reason) }
  db.workshops.put(id, Workshop { ..me.workshop, host_id: me.id })
}

fn check_is_other_member(host: Member, member_id: Str) {
  if member_id == host.id { fail calls.invalid("Choose someone other than yourself.") }
  if not host.workshop.members.has(member_id) {
    fail calls.invalid("They're no longer in this workshop.")
  }
}

fn is_on_bar(db: State, me: Member, member_id: Str) -> Bool {
  (_, latest) = access.latest_bar(db, me) else return false
  latest.status == :in_play and latest.players.has(member_id)
}

// Otherwise the host could put out a rival who is ahead, or the one voter who wants to play on.
fn is_contending(db: State, me: Member, member_id: Str) -> Bool {
  (_, open) = db.open_contest(me.workshop_id) else return false
  (_, latest) = access.latest_bar(db, me) else panic("a contest starts with a bar")
  open.entrants.has(member_id) and not latest.was_walked_away_from(member_id)
}
