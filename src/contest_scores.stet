// A contest's scores and winners. They're worked out from its finished bars, so they can't drift
// from them.
import ./access { Member }
import ./contest { Contest }
import ./state { State }

pub data Score { player_id: Text, points: Int, nerve: Int }

// Gives each entrant's score, in the order of `entrants`.
pub fn scores(db: State, me: Member, contest: Contest) -> List<Score> {
  contest.entrants.map(player_id => {
    earned = contest.counted.map(number => earned_on(db, me, number, player_id))
    Score { player_id, points: earned.sum(it => it.0), nerve: earned.sum(it => it.1) }
  })
}

// Returns a player's points and nerve on a finished bar.
fn earned_on(db: State, me: Member, number: Int, player_id: Str) -> (Int, Int) {
  saved = access.bar(db, me, number)
  seat = saved.players.find(player_id) else return (0, 0)
  order = access.order_at(db, me, number, seat)
  (some(points), some(nerve)) = (saved.points(seat, order), saved.nerve(seat, order))
    else panic("a bar that counts is finished, so its orders can be seen")

  (points, nerve)
}

pub fn Score.place_among(self, all: [Score]) -> Int {
  1 + all.count(other => (other.points, other.nerve) > (@points, @nerve))
}

pub fn Score.wins(self, contest: Contest, all: [Score]) -> Bool {
  contest.status() == :decided and @points > 0 and @place_among(all) == 1
}

// Gives their ids.
pub fn winners(db: State, me: Member, contest: Contest) -> List<Text> {
  all = scores(db, me, contest)
  all.filter(score => score.wins(contest, all)).map(score => copy score.player_id)
}
