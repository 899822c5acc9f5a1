// How the saved rows agree with one another. `State.is_valid` says it of all the rows, for the
// proofs. `State.invariants` tests it of the rows that a change edits, and of all of them when a
// new release starts.
import ./state { State }

pub spec fn is_valid(db: State) -> Bool {
  every id: Text {
    if db.workshops.row(id) is some(workshop) { workshop.members.all_distinct(it => it) }
  }
}

pub proof fn new_state_is_valid() { claim is_valid(State {}) }

pub fn members_differ(before: State, after: State) -> Bool {
  after.workshops.all_changes(before.workshops, (_, _, saved) => {
    workshop = saved else return true
    all_differ(workshop.members)
  })
}

fn all_differ(ids: [Text]) -> Bool {
  claim result == ids.all_distinct(it => it)

  for i, id in ids {
    if ids[..i].has(id) { return false }
  }

  true
}
