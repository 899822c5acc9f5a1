// Joining a workshop, changing its invitation code, and filling its places with apprentices.
import calls
import server/backend { After, Tx, User }
import ../share/limits { most_players }
import ./access
import ./apprentice
import ./invitation_code
import ./labels
import ./state { State }
import ./workshop { Workshop }

// What someone who has a code sees before they join.
pub data Invitation { workshop_name: Text, host: Text, members: List<Text>, is_member: Bool }

export query invitation(user: User, db: State, code: Text) -> Invitation {
  (workshop_id, saved) = access.invited_to(db, code)
  names = labels.in_workshop(db, workshop_id)
  Invitation {
    workshop_name: saved.shown_name(),
    host: names.of(saved.host_id),
    members: saved.members.map(id => names.of(id)),
    is_member: saved.members.has(user.id),
  }
}

// Returns the workshop's id. Joining a second time changes nothing.
export mutation join(user: User, edit db: State, code: Text) -> Text {
  // It only lets someone into the workshop whose code they gave.
  claim if succeeds {
    (old db).workshops.row(result)?.code == invitation_code.tidy(code)
      and access.is_member(db, user.id, result)
      and db.workshops.differs_only_at(old db.workshops, result)
  }

  (id, saved) = access.invited_to(db, code)
  if not saved.members.has(user.id) {
    check_has_room(saved)
    access.check_may_enter_another(db, user)
    db.workshops.put(id, saved.with_member(user.id))
  }

  id
}

// Keeps out whoever has the old code. A transaction can't draw the new one, so that comes first.
export mutation change_code(_user: User, id: Text) -> After<NewCode, ()> {
  After(NewCode { workshop_id: id, code: invitation_code.draw() })
}

pub data NewCode { workshop_id: Text, code: Text }

pub NewCode is backend.Change {
  fn save(self, user: User, edit db: State, edit _tx: Tx) {
    claim succeeds == access.hosts(old db, user.id, @workshop_id)

    // The workshop gets the new code, and nothing else changes.
    claim if succeeds {
      (old db).workshops.row(@workshop_id) is some(was)
        and db.workshops.row(@workshop_id) == Workshop { ..was, code: @code }
    }

    claim db.workshops.differs_only_at(old db.workshops, @workshop_id)
    claim identical(db.bars, old db.bars)

    host = access.host(db, user, @workshop_id, "change the invitation code")
    db.workshops.put(@workshop_id, Workshop { ..host.workshop, code: @code })
  }
}

export mutation add_apprentice(user: User, edit db: State, id: Text) {
  saved = access.host(db, user, id, "add an apprentice").workshop
  check_has_room(saved)
  newcomer = apprentice.ids.first_where(it => not saved.members.has(it))
    else panic("there's an apprentice for every place but the host's")

  db.workshops.put(id, saved.with_member(newcomer))
}

fn check_has_room(saved: Workshop) {
  if saved.is_full() {
    fail calls.invalid("This workshop is full. A bar has room for {most_players}.")
  }
}
