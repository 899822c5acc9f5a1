// A workshop's running score. It's worked out from the finished bars, so it can't drift from them.
import fields
import server/backend { User }
import ../share/steel { Section }
import ./access { Member }
import ./bar { Bar }
import ./contest_scores
import ./labels
import ./state { State }

// `pairs` counts the bars on which they matched both of their colors.
pub data Standing {
  key id: Text,
  place: Int,
  name: Text,
  is_you: Bool,
  points: Int,
  pairs: Int,
  bars: Int,
  contests_won: Int,
}

pub Standing is fields.Fields

// Lists everyone who has finished a bar here, best first.
export query list(user: User, db: State, id: Text) -> List<Standing> {
  claim succeeds == access.is_member(db, user.id, id)

  // Everyone who has finished a bar is listed once, with the total of their own scores.
  claim if succeeds {
    earned = scores_in(db, access.member(db, user, id))
    result.all_distinct(it => it.id)
      and (every score in earned { result.any(it => it.id == score.player_id) })
      and every it in result {
        adds_up(
          Total { player_id: it.id, points: it.points, pairs: it.pairs, bars: it.bars },
          earned,
        )
      }
  }

  // The highest total comes first, and equal points share a place.
  claim if succeeds {
    every i, standing in result {
      standing.place == 1 + result.count(other => other.points > standing.points)
        and (i == 0 or result[i - 1].points >= standing.points)
        and standing.is_you == (standing.id == user.id)
        and standing.name == labels.in_workshop(db, id).of(standing.id)
    }
  }

  claim if succeeds {
    contests = access.contests(db, access.member(db, user, id))
    every standing in result {
      standing.contests_won
        == contests.count(((_, saved)) => contest_scores.has_won(db, id, saved, standing.id))
    }
  }

  me = access.member(db, user, id)
  scores = parts_in(access.bars(db, me)).map(part => {
    order = access.order_at(db, me, part.bar_number, part.seat)
      else panic("every order of a finished bar can be seen")
    Score { player_id: part.player_id, points: order.points(part.sections) }
  })

  winners = access.contests(db, me).map(((_, saved)) => contest_scores.winners(db, me, saved))
  prove every player_id: Text {
    winners.count(ids => ids.has(player_id)) == access.contests(db, me)
      .count(((_, saved)) => contest_scores.has_won(db, id, saved, player_id))
  }

  (totals, names) = (totals_of(scores), labels.in_workshop(db, id))
  totals.map(total => Standing {
    id: total.player_id,
    place: 1 + totals.count(other => other.points > total.points),
    name: names.of(total.player_id),
    is_you: total.player_id == me.id,
    points: total.points,
    pairs: total.pairs,
    bars: total.bars,
    contests_won: winners.count(ids => ids.has(total.player_id)),
  })
}

// ## Scores

// One player's part in a finished bar.
data Part { bar_number: Int, seat: Int, player_id: Text, sections: (Section, Section) }

data Score { player_id: Text, points: Int }

spec fn scores_in(db: State, me: Member) -> List<Score> {
  access.bars(db, me).flat_map(((number, saved)) => parts_of(number, saved)).map(part => {
    order = access.visible_order(db, me.id, (me.workshop_id, part.bar_number), part.seat)
    Score { player_id: part.player_id, points: order?.points(part.sections) else 0 }
  })
}

// A finished bar has a part for each seat, and no other bar has any.
spec fn parts_of(bar_number: Int, saved: Bar) -> List<Part> {
  if saved.status != :finished { return [] }
  range_list(0, saved.players.size).map(seat => Part {
    bar_number,
    seat,
    player_id: saved.players[seat],
    sections: (saved.sections[seat], saved.sections[seat + saved.players.size]),
  })
}

fn parts_in(bars: [(Int, Bar)]) -> List<Part> {
  claim result == bars.flat_map(((number, saved)) => parts_of(number, saved))

  var parts = List<Part>()
  for (bar_number, saved) in bars {
    if saved.status != :finished { continue }
    for seat, player_id in saved.players {
      parts.push(Part { bar_number, seat, player_id, sections: saved.sections_of(seat) })
    }
  }

  parts
}

// ## Totals

data Total { player_id: Text, points: Int = 0, pairs: Int = 0, bars: Int = 0 }

spec fn adds_up(total: Total, scores: [Score]) -> Bool {
  id = total.player_id
  total.bars > 0
    and total.bars == scores.count(score => score.player_id == id)
    and total.pairs == scores.count(score => score.player_id == id and score.points == 2)
    and total.points == scores.sum(score => if score.player_id == id { score.points } else { 0 })
}

// Gives the highest total first.
fn totals_of(scores: [Score]) -> List<Total> {
  claim result.all_distinct(it => it.player_id)
  claim every score in scores { result.any(it => it.player_id == score.player_id) }
  claim every total in result { adds_up(total, scores) }
  claim every i in 1..result.size { result[i - 1].points >= result[i].points }

  var totals = Map<Text, Total>()
  for done, score in scores {
    invariant every earlier in scores[..done] { totals.has(earlier.player_id) }
    invariant every id, total in totals { total.player_id == id and adds_up(total, scores[..done]) }

    edit total = totals.get_or_insert(score.player_id, Total { player_id: score.player_id })
    total.points += score.points
    total.pairs += Int(score.points == 2)
    total.bars += 1
  }

  totals.values().sorted_by(total => -total.points)
}
