// How a saved bar may change. `State.rules` holds every mutation to these. Apart from
// `is_fair_play`, they don't use the code that plays a move, so they can't share its mistakes.
import ./bar { Bar }

pub fn keeps_heat(before: Bar, after: Bar) -> Bool {
  holds_everywhere(before, after, i => after.sections[i].heat >= before.sections[i].heat)
}

pub fn keeps_quenched(before: Bar, after: Bar) -> Bool {
  holds_everywhere(before, after, i => {
    not before.sections[i].is_quenched or after.sections[i] == before.sections[i]
  })
}

pub fn is_quenched_only_by_owner(before: Bar, after: Bar, user_id: Str) -> Bool {
  holds_everywhere(before, after, i => {
    after.sections[i].is_quenched == before.sections[i].is_quenched or before.owner_of(i) == user_id
  })
}

// Whether the change is one move that this user was allowed to make.
pub fn is_fair_play(before: Bar, after: Bar, user_id: Str, now: Moment) -> Bool {
  turn = after.history.last() else return false
  before.refusal(user_id, turn.move, now) is none and after == before.after(turn.move, now)
}

pub fn is_scrapping(before: Bar, after: Bar, now: Moment) -> Bool {
  before.status == :in_play and after == before.scrapped(now)
}

// Whether both bars have the same players, and `holds` is true of each position.
fn holds_everywhere(before: Bar, after: Bar, holds: fn(Size) -> Bool) -> Bool {
  if after.players != before.players { return false }
  for position in 0..before.sections.size {
    if not holds(position) { return false }
  }

  true
}
