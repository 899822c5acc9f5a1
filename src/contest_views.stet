// A contest as one member sees it.
import fields
import server/backend { User }
import ./access { Member }
import ./contest { Contest }
import ./contest_scores
import ./labels
import ./state { State }

pub type Status = contest.Status

pub data Entrant {
  key id: Text,
  place: Int,
  name: Text,
  is_you: Bool,
  points: Int,
  nerve: Int,
  is_winner: Bool,
}

pub Entrant is fields.Fields

pub data Voter { name: Text, is_you: Bool, has_voted: Bool }

// `counted` has the numbers of its finished bars, and `entrants` is its table, best first.
// `voters` is empty once it has ended.
pub data ContestView {
  workshop_id: Text,
  number: Int,
  length: Int,
  status: Status,
  counted: List<Int>,
  entrants: List<Entrant>,
  voters: List<Voter>,
}

// Returns the contest that's open, or else one that has ended, until the next bar starts.
export query current(user: User, db: State, id: Text) -> ContestView? {
  claim succeeds == access.is_member(db, user.id, id)

  me = access.member(db, user, id)
  (number, saved) = try access.latest_contest(db, me)
  if saved.last_bar == access.bar_count(db, me) { view_of(db, me, number, saved) } else { none }
}

export query numbered(user: User, db: State, id: Text, number: Int) -> ContestView {
  me = access.member(db, user, id)
  view_of(db, me, number, access.contest(db, me, number))
}

// `winners` has their names.
pub data Listed { key number: Int, length: Int, played: Int, status: Status, winners: List<Text> }

pub Listed is fields.Fields

// Lists every contest that the workshop has had, newest first.
export query list(user: User, db: State, id: Text) -> List<Listed> {
  claim succeeds == access.is_member(db, user.id, id)

  me = access.member(db, user, id)
  names = labels.in_workshop(db, id)
  access.contests(db, me).reversed().map(((number, saved)) => Listed {
    number,
    length: saved.length,
    played: saved.counted.size,
    status: saved.status(),
    winners: contest_scores.winners(db, me, saved).map(winner_id => names.of(winner_id)),
  })
}

fn view_of(db: State, me: Member, number: Int, saved: Contest) -> ContestView {
  (scores, names) = (contest_scores.scores(db, me, saved), labels.in_workshop(db, me.workshop_id))
  entrants = scores.map(score => Entrant {
    id: score.player_id,
    place: score.place_among(scores),
    name: names.of(score.player_id),
    is_you: score.player_id == me.id,
    points: score.points,
    nerve: score.nerve,
    is_winner: score.wins(saved, scores),
  })

  voter_ids = if saved.is_open() { saved.voters(me.workshop.members) } else { [] }
  voters = voter_ids.map(id => Voter {
    name: names.of(id),
    is_you: id == me.id,
    has_voted: saved.votes.has(id),
  })

  ContestView {
    workshop_id: me.workshop_id,
    number,
    length: saved.length,
    status: saved.status(),
    counted: saved.counted,
    entrants: entrants.sorted_by(entrant => entrant.place),
    voters,
  }
}
