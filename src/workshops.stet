// Opening a workshop, and finding your own.
import server/backend { Tx, User }
import ./access
import ./account
import ./state { State }
import ./workshop { Workshop }

pub type WorkshopName = workshop.WorkshopName

pub data Listed { key id: Text, name: Text, members: List<Text> }

export query mine(user: User, db: State) -> List<Listed> {
  access.workshops_of(db, user).map(((id, saved)) => Listed {
    id,
    name: saved.name,
    members: saved.members.map(member_id => account.name_of(db, member_id)),
  })
}

// Returns the new workshop's id.
export mutation open(user: User, edit db: State, edit tx: Tx, name: WorkshopName) -> Text {
  id = tx.new_id()
  db.workshops.insert(id, Workshop { name, host_id: user.id, members: [user.id] })
  id
}
