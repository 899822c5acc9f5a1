// A contest's scores and winners. They're worked out from its finished bars, so they can't drift
// from them.
import ./access { Member }
import ./bar { Bar }
import ./contest { Contest }
import ./state { BarKey, State }

pub data Placing { player_id: Text, place: Int, points: Int, nerve: Int, is_winner: Bool }

// Gives each entrant's, in the order of `entrants`.
pub fn placings(db: State, me: Member, contest: Contest) -> List<Placing> {
  claim result.size == contest.entrants.size
  claim every i, player_id in contest.entrants {
    result[i].player_id == player_id
      and result[i].place == place_in(db, me.workshop_id, contest, player_id)
      and result[i].points == points_in(db, me.workshop_id, contest, player_id)
      and result[i].nerve == nerve_in(db, me.workshop_id, contest, player_id)
      and result[i].is_winner == has_won(db, me.workshop_id, contest, player_id)
  }

  all = scores(db, me, contest)
  all.map(score => {
    (points, nerve) = (score.points, score.nerve)
    place = 1 + all.count(other => (other.points, other.nerve) > (points, nerve))
    is_winner = contest.status() == :decided and place == 1 and points > 0
    Placing { player_id: score.player_id, place, points, nerve, is_winner }
  })
}

// Gives their ids.
pub fn winners(db: State, me: Member, contest: Contest) -> List<Text> {
  claim result == contest.entrants.filter(id => has_won(db, me.workshop_id, contest, id))

  all = placings(db, me, contest)
  contest.entrants.filter(id => all.any(it => it.is_winner and it.player_id == id))
}

data Score { player_id: Text, points: Int, nerve: Int }

fn scores(db: State, me: Member, contest: Contest) -> List<Score> {
  claim result.size == contest.entrants.size
  claim every i, score in result {
    score.player_id == contest.entrants[i]
      and score.points == points_in(db, me.workshop_id, contest, score.player_id)
      and score.nerve == nerve_in(db, me.workshop_id, contest, score.player_id)
  }

  bars = contest.counted.map(number => {
    (number, db.bars.get((me.workshop_id, number)) else panic("a bar that counts is there"))
  })

  contest.entrants.map(player_id => {
    earned = bars.map(((number, saved)) => earned_on(db, me, number, saved, player_id))
    Score { player_id, points: earned.sum(it => it.0), nerve: earned.sum(it => it.1) }
  })
}

// Returns a player's points and nerve on a finished bar.
fn earned_on(db: State, me: Member, number: Int, saved: Bar, player_id: Str) -> (Int, Int) {
  seat = saved.players.find(player_id) else return (0, 0)
  order = access.order_at(db, me, number, seat)
  (some(points), some(nerve)) = (saved.points(seat, order), saved.nerve(seat, order))
    else panic("a bar that counts is finished, so its orders can be seen")

  (points, nerve)
}

// ## What the rules say

pub spec fn points_in(db: State, workshop_id: Str, contest: Contest, player_id: Str) -> Int {
  contest.counted.sum(number => own_result(db, (workshop_id, number), player_id).0)
}

pub spec fn nerve_in(db: State, workshop_id: Str, contest: Contest, player_id: Str) -> Int {
  contest.counted.sum(number => own_result(db, (workshop_id, number), player_id).1)
}

// The points and nerve from a player's own seat, if they had one and the bar is finished.
spec fn own_result(db: State, key: BarKey, player_id: Str) -> (Int, Int) {
  saved = db.bars.row(key) else return (0, 0)
  if saved.status != :finished { return (0, 0) }
  seat = saved.players.find(player_id) else return (0, 0)
  order = access.visible_order(db, player_id, key, seat) else return (0, 0)
  (saved.matches(seat, order), saved.nerve_shown(seat, order))
}

// Entrants who are equal on both points and nerve share a place.
pub spec fn place_in(db: State, workshop_id: Str, contest: Contest, player_id: Str) -> Int {
  points = points_in(db, workshop_id, contest, player_id)
  nerve = nerve_in(db, workshop_id, contest, player_id)
  1 + contest.entrants.count(rival => {
    theirs = points_in(db, workshop_id, contest, rival)
    theirs > points or (theirs == points and nerve_in(db, workshop_id, contest, rival) > nerve)
  })
}

// All of its bars were played, they scored, and nobody has more points, or as many and more nerve.
pub spec fn has_won(db: State, workshop_id: Str, contest: Contest, player_id: Str) -> Bool {
  points = points_in(db, workshop_id, contest, player_id)
  nerve = nerve_in(db, workshop_id, contest, player_id)
  contest.counted.size == contest.length
    and contest.entrants.has(player_id)
    and points > 0
    and every rival in contest.entrants {
      theirs = points_in(db, workshop_id, contest, rival)
      theirs < points or (theirs == points and nerve_in(db, workshop_id, contest, rival) <= nerve)
    }
}
