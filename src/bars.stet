// Starting a bar.
import calls
import server/backend { After, Tx, User }
import server/private_rows { Private }
import ../share/limits { fewest_players, most_players }
import ./access
import ./bar { Bar }
import ./order { Order }
import ./state { State }

// `number` is the bar that the host means to start, so a press that arrives late can't start
// another. A transaction can't draw random numbers, so an order is drawn for every seat first.
export mutation start(_user: User, id: Text, number: Int) -> After<Deal, ()> {
  var orders = List<Order>()
  for _ in 0..most_players { orders.push(order.draw()) }
  After(Deal { workshop_id: id, number, orders })
}

data Deal { workshop_id: Text, number: Int, orders: List<Order> }

Deal is backend.Change {
  fn save(self, user: User, edit db: State, edit tx: Tx) {
    host = access.host(db, user, @workshop_id, "start a bar")
    if not db.is_next_bar(@workshop_id, @number) {
      fail calls.invalid("Another bar has been started since your screen was drawn.")
    }

    if host.workshop.members.size < fewest_players {
      fail calls.invalid("A bar needs at least {fewest_players} toolmakers.")
    }

    players = host.workshop.seating(@number)
    db.bars.insert((@workshop_id, @number), Bar(players, tx.now))
    for seat, player_id in players {
      db.orders.insert((@workshop_id, @number, seat), Private(player_id, @orders[seat]))
    }
  }
}
