// Who may see and do what. Queries and mutations get their rows from these functions, and don't
// test the user themselves.
import calls
import server/backend { User }
import ./invitation_code
import ./state { State }
import ./workshop { Workshop }

// Someone who belongs to a workshop. Only this module can make one, so a function that takes one
// can't be called for a stranger.
pub check Member {
  pub readonly id: Text,
  pub readonly workshop_id: Text,
  pub readonly workshop: Workshop,
}

// A stranger gets the same answer as for a workshop that doesn't exist.
pub fn member(db: State, user: User, workshop_id: Str) -> Member {
  claim succeeds == (db.workshops.row(workshop_id) is some(saved) and saved.members.has(user.id))
  claim if succeeds { result.id == user.id and result.workshop_id == workshop_id }

  if db.workshops.get(workshop_id) is some(workshop) and workshop.members.has(user.id) {
    return Member { id: user.id, workshop_id, workshop }
  }

  fail calls.not_found("You aren't in this workshop. To join one, ask for its invitation.")
}

// Gives the newest workshop first.
pub fn memberships(db: State, user: User) -> List<Member> {
  ids = db.workshops.all_with_key(it => it.member, user.id).reversed().keys()
  ids.map(id => member(db, user, id))
}

pub fn Member.is_host(self) -> Bool { @workshop.host_id == @id }

// Whoever has a workshop's code may look in at the door, and join. Returns its id too.
pub fn invited_to(db: State, code: Str) -> (Text, Workshop) {
  db.workshops.find(it => it.code, invitation_code.tidy(code))
    else fail calls.not_found("No workshop has that code. Ask a friend who's in it for today's.")
}
