// A workshop's running score. It's worked out from the finished bars, so it can't drift from them.
import fields
import server/backend { User }
import ../share/steel { Section }
import ./access
import ./account
import ./bar { Bar }
import ./order { Order }
import ./state { State }

// `pairs` counts the bars on which they matched both of their colors.
pub data Standing {
  key id: Text,
  place: Int,
  name: Text,
  is_you: Bool,
  points: Int,
  pairs: Int,
  bars: Int,
}

pub Standing is fields.Fields

// Lists everyone who has finished a bar here, best first.
export query list(user: User, db: State, id: Text) -> List<Standing> {
  me = access.member(db, user, id)
  parts = parts_in(access.bars(db, me))
  orders = parts.map(it => access.order_at(db, me, it.bar_number, it.seat))
  totals = totals_of(parts, orders)
  totals.map(total => Standing {
    id: total.player_id,
    place: 1 + totals.count(other => other.points > total.points),
    name: account.name_of(db, total.player_id),
    is_you: total.player_id == me.id,
    points: total.points,
    pairs: total.pairs,
    bars: total.bars,
  })
}

// One player's part in a finished bar.
data Part { bar_number: Int, seat: Int, player_id: Text, sections: (Section, Section) }

fn parts_in(bars: [(Int, Bar)]) -> List<Part> {
  var parts = List<Part>()
  for (bar_number, saved) in bars {
    if saved.status != :finished { continue }
    for seat, player_id in saved.players {
      parts.push(Part { bar_number, seat, player_id, sections: saved.sections_of(seat) })
    }
  }

  parts
}

data Total { player_id: Text, points: Int = 0, pairs: Int = 0, bars: Int = 0 }

// `orders` has each part's order. This gives the highest total first.
fn totals_of(parts: [Part], orders: [Order?]) -> List<Total> {
  var totals = Map<Text, Total>()
  for i, part in parts {
    order = orders[i] else panic("every order of a finished bar can be seen")
    points = order.points(part.sections)
    edit total = totals.get_or_insert(part.player_id, Total { player_id: part.player_id })
    total.points += points
    total.pairs += Int(points == 2)
    total.bars += 1
  }

  totals.values().sorted_by(total => -total.points)
}
