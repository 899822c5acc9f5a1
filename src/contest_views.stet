// A contest as one member sees it.
import fields
import server/backend { User }
import ./access { Member }
import ./contest { Contest }
import ./contest_scores { has_won, nerve_in, place_in, points_in }
import ./labels
import ./state { ContestKey, State }

pub type Status = contest.Status

pub data Entrant {
  key id: Text,
  place: Int,
  name: Text,
  is_you: Bool,
  points: Int,
  nerve: Int,
  is_winner: Bool,
}

pub Entrant is fields.Fields

pub data Voter { name: Text, is_you: Bool, has_voted: Bool }

// `counted` has the numbers of its finished bars, and `entrants` is its table, best first.
// `voters` is empty once it has ended.
pub data ContestView {
  workshop_id: Text,
  number: Int,
  length: Int,
  status: Status,
  counted: List<Int>,
  entrants: List<Entrant>,
  voters: List<Voter>,
}

// Returns the contest that's open, or else one that has ended, until the next bar starts.
export query current(user: User, db: State, id: Text) -> ContestView? {
  claim succeeds == access.is_member(db, user.id, id)
  claim if succeeds {
    count = db.contests.count_in(:under(id))
    (result is not none) == (db.contests.row((id, count))?.last_bar == db.bars.count_in(:under(id)))
      and if result is some(shown) { shows(shown, db, user.id, (id, count)) }
  }

  me = access.member(db, user, id)
  (number, saved) = try access.latest_contest(db, me)
  if saved.last_bar == access.bar_count(db, me) { view_of(db, me, number, saved) } else { none }
}

export query numbered(user: User, db: State, id: Text, number: Int) -> ContestView {
  claim succeeds
    == (access.is_member(db, user.id, id) and db.contests.row((id, number)) is not none)
  claim if succeeds { shows(result, db, user.id, (id, number)) }

  me = access.member(db, user, id)
  view_of(db, me, number, access.contest(db, me, number))
}

// `winners` has their names.
pub data Listed { key number: Int, length: Int, played: Int, status: Status, winners: List<Text> }

pub Listed is fields.Fields

// Lists every contest that the workshop has had, newest first.
export query list(user: User, db: State, id: Text) -> List<Listed> {
  claim succeeds == access.is_member(db, user.id, id)
  claim if succeeds {
    every number: Int {
      result.any(it => it.number == number) == (db.contests.row((id, number)) is not none)
    }
  }

  me = access.member(db, user, id)
  names = labels.in_workshop(db, id)
  access.contests(db, me).reversed().map(((number, saved)) => Listed {
    number,
    length: saved.length,
    played: saved.counted.size,
    status: saved.status(),
    winners: contest_scores.winners(db, me, saved).map(winner_id => names.of(winner_id)),
  })
}

// Whether this is the saved contest, with its table and its votes.
spec fn shows(shown: ContestView, db: State, viewer_id: Str, key: ContestKey) -> Bool {
  saved = db.contests.row(key) else return false
  (shown.workshop_id, shown.number) == key
    and (shown.length, shown.status, shown.counted) == (saved.length, saved.status(), saved.counted)
    and is_table(shown.entrants, db, viewer_id, key.0, saved)
}

// It has each entrant once, with their own results and nobody else's, and the best comes first.
spec fn is_table(
  rows: [Entrant],
  db: State,
  viewer_id: Str,
  workshop_id: Str,
  saved: Contest,
) -> Bool {
  is_permutation(rows.map(row => row.id), saved.entrants)
    and (every i in 1..rows.size { rows[i - 1].place <= rows[i].place })
    and every row in rows {
      row.points == points_in(db, workshop_id, saved, row.id)
        and row.nerve == nerve_in(db, workshop_id, saved, row.id)
        and row.place == place_in(db, workshop_id, saved, row.id)
        and row.is_winner == has_won(db, workshop_id, saved, row.id)
        and row.is_you == (row.id == viewer_id)
        and row.name == labels.in_workshop(db, workshop_id).of(row.id)
    }
}

fn view_of(db: State, me: Member, number: Int, saved: Contest) -> ContestView {
  names = labels.in_workshop(db, me.workshop_id)
  voter_ids = if saved.is_open() { saved.voters(me.workshop.members) } else { [] }
  voters = voter_ids.map(id => Voter {
    name: names.of(id),
    is_you: id == me.id,
    has_voted: saved.votes.has(id),
  })

  ContestView {
    workshop_id: me.workshop_id,
    number,
    length: saved.length,
    status: saved.status(),
    counted: saved.counted,
    entrants: rank(db, me, saved),
    voters,
  }
}

fn rank(db: State, me: Member, saved: Contest) -> List<Entrant> {
  claim is_table(result, db, me.id, me.workshop_id, saved)

  names = labels.in_workshop(db, me.workshop_id)
  rows = contest_scores.placings(db, me, saved).map(placing => Entrant {
    id: placing.player_id,
    place: placing.place,
    name: names.of(placing.player_id),
    is_you: placing.player_id == me.id,
    points: placing.points,
    nerve: placing.nerve,
    is_winner: placing.is_winner,
  })

  prove rows.map(row => row.id) == saved.entrants
  rows.sorted_by(row => row.place)
}
