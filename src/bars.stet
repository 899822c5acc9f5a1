// Starting a bar, moving on it, bowing out of it, and scrapping it.
import calls
import server/backend { After, Tx, User }
import server/rate
import ../share/limits { fewest_players, most_bars, most_daily_starts, most_players, patience }
import ../share/steel { Move }
import ./access
import ./bar { Bar }
import ./consistency
import ./contest_consistency
import ./order { Order }
import ./state { State }
import ./workshop { Seating }

const starts = rate.Rate { name: "starts", n: most_daily_starts, per: 24h }

// `number` is the bar that the host means to start, so a press that arrives late can't start
// another.
export mutation start(user: User, id: Text, number: Int) -> After<Deal, ()> {
  After(draw_deal(user, id, number))
}

// A transaction can't draw random numbers, so an order is drawn for every seat first. This counts
// as one of the day's starts.
pub fn draw_deal(user: User, id: Text, number: Int) -> Deal {
  if not rate.spend(starts, user.id, 1) {
    fail calls.invalid(
      "You've started {most_daily_starts.with_commas()} bars in a day. Try again tomorrow."
    )
  }

  var orders = List<Order>()
  for _ in 0..most_players { orders.push(order.draw()) }
  Deal { workshop_id: id, number, orders }
}

pub data Deal { workshop_id: Text, number: Int, orders: List<Order> }

pub spec fn Deal.is_allowed(self, db: State, person_id: Str) -> Bool {
  db.workshops.row(@workshop_id) is some(workshop)
    and workshop.host_id == person_id
    and workshop.members.size >= fewest_players
    and @number <= most_bars
    and db.is_next_bar(@workshop_id, @number)
}

pub Deal is backend.Change {
  fn save(self, user: User, edit db: State, edit tx: Tx) {
    claim succeeds == @is_allowed(old db, user.id)
    claim if succeeds {
      last_players = (old db).bars.row((@workshop_id, @number - 1))?.players else []
      db.bars.row((@workshop_id, @number))?.players
        == db.workshops.row(@workshop_id)?.seating(last_players).players
    }

    // The bar records the order in which its players had joined, which their labels go by.
    claim if succeeds {
      db.bars.row((@workshop_id, @number)) is some(bar)
        and db.workshops.row(@workshop_id) is some(workshop)
        and every seat, id in bar.players { workshop.members[bar.joining_rank(seat)] == id }
    }

    // `State.rules` asks these of every change, but they're too much for one search there.
    claim if succeeds and consistency.is_valid(old db) { consistency.is_valid(db) }
    claim if succeeds and consistency.is_valid(old db) and contest_consistency.is_valid(old db) {
      contest_consistency.is_valid(db)
    }

    host = access.host(db, user, @workshop_id, "start a bar")
    if not db.is_next_bar(@workshop_id, @number) {
      fail calls.invalid("Another bar has been started since your screen was drawn.")
    }

    if @number > most_bars {
      fail calls.invalid(
        "This workshop has had {most_bars.with_commas()} bars. Open another to play on."
      )
    }

    if host.workshop.members.size < fewest_players {
      fail calls.invalid("A bar needs at least {fewest_players} toolmakers.")
    }

    previous = db.bars.get((@workshop_id, @number - 1))?.players else []
    Seating { players, opener_rank } = host.workshop.seating(previous)
    db.bars.insert((@workshop_id, @number), Bar(players, tx.now, opener_rank: opener_rank))
    db.deal((@workshop_id, @number), players, @orders)
    db.update_contest(@workshop_id)

    // So this bar is its workshop's latest, and every other workshop's latest is as it was.
    prove every id: Text {
      db.bars.count_in(:under(id)) == (old db).bars.count_in(:under(id)) + Int(id == @workshop_id)
    }
  }
}

// `moves_seen` is how many moves the player's screen showed. Without it, a move that was held up on
// its way could be played on a later turn, against steel that they hadn't seen.
export mutation play(
  user: User,
  edit db: State,
  edit tx: Tx,
  id: Text,
  number: Int,
  moves_seen: Int,
  move: Move,
) {
  // Every allowed move from an up-to-date screen is accepted, and it's that move which is played.
  spec found = (old db).bars.row((id, number))
  claim succeeds
    == (access.is_member(old db, user.id, id)
      and found is some(was)
      and moves_seen == was.history.size
      and was.refusal(user.id, move, tx.now) is none)
  claim if succeeds { db.bars.row((id, number)) == found?.after(move, tx.now) }
  claim db.bars.differs_only_at(old db.bars, (id, number))

  saved = access.bar(db, access.member(db, user, id), number)
  if saved.status == :in_play and moves_seen != saved.history.size {
    fail calls.invalid("Play has moved on since you chose that. Take another look at the bar.")
  }

  if saved.refusal(user.id, move, tx.now) is some(refusal) { fail calls.invalid(refusal.message) }
  db.bars.put((id, number), saved.after(move, tx.now))
  prove if consistency.is_valid(old db) and contest_consistency.is_valid(old db) {
    contest_consistency.is_only_behind_in(db, id)
  }

  db.update_contest(id)
}

// Leaves the caller's turns on this bar to server_turns.stet. It takes no count of moves, since
// someone who has to go means it however play has moved on.
export mutation bow_out(user: User, edit db: State, id: Text, number: Int) {
  spec found = (old db).bars.row((id, number))
  claim succeeds
    == (access.is_member(old db, user.id, id)
      and found is some(was)
      and was.offers_bowing_out(user.id))
  claim if succeeds { db.bars.row((id, number)) == found?.with_bowed_out(user.id) }
  claim db.bars.differs_only_at(old db.bars, (id, number))

  saved = access.bar(db, access.member(db, user, id), number)
  if saved.bow_out_refusal(user.id) is some(refusal) { fail calls.invalid(refusal.message) }
  db.bars.put((id, number), saved.with_bowed_out(user.id))
}

// Ends a bar with no score, when a player has walked away or the host is only practicing.
export mutation scrap(user: User, edit db: State, edit tx: Tx, id: Text, number: Int) {
  claim succeeds
    == (access.hosts(old db, user.id, id)
      and (old db).bars.row((id, number)) is some(was)
      and was.may_be_scrapped(user.id, tx.now))
  claim if succeeds { db.bars.row((id, number))?.status == :scrapped }

  saved = access.bar(db, access.host(db, user, id, "scrap a bar"), number)
  if saved.status != :in_play { fail calls.invalid("This bar has already ended.") }
  if saved.time_to_scrap(user.id, tx.now) != 0s {
    seconds = patience.ms() / 1000
    fail calls.invalid(
      "You can only scrap a bar once someone else has held the torch for {seconds} seconds."
    )
  }

  db.bars.put((id, number), saved.scrapped(tx.now))
  db.update_contest(id)
}
