// Plays the turns of apprentices and of those who have bowed out, each when it comes due. That
// includes any that came due while the server was down.
import server/backend
import server/jobs
import server/saved_state { Operator, Tx }
import ./access
import ./apprentice
import ./consistency
import ./contest_consistency
import ./state { BarKey, database, State }
import ./strategy

pub fn start(edit router: backend.Router) {
  database.background(edit router, operator => {
    jobs.when_due(
      database,
      db => db.bars.times(it => it.server_turn),
      (db, tx, key) => take_turn(edit db, edit tx, operator, key),
    )
  })
}

// The change counts as the player's own, so it's held to the same rules as a move that's sent.
pub fn take_turn(edit db: State, edit tx: Tx, operator: Operator, key: BarKey) {
  // A person is only moved for on a bar that they've bowed out of, and then just by its quench.
  claim db.bars.differs_only_at(old db.bars, key)
  claim if succeeds and (old db).bars.row(key) is some(was) {
    apprentice.is_apprentice(was.players[was.seat])
      or (was.parting_quench() is some(quench) and db.bars.row(key) == was.after(quench, tx.now))
  }

  saved = db.bars.get(key) else panic("a bar that's due is there")
  player_id = saved.torch_holder() else panic("a bar that's due is in play")
  if not (db.workshops.get(key.0) is some(workshop) and workshop.members.has(player_id)) {
    panic("nobody leaves while they're on a bar that's in play")
  }

  tx.act_for(operator, player_id)
  move = if saved.bowed_out.has(player_id) {
    saved.parting_quench() else panic("whoever has the torch has a live section")
  } else if apprentice.is_apprentice(player_id) {
    order = access.own_order(db, tx, key, saved.seat) else panic("every seat is dealt an order")

    // The millisecond is as good as a coin, which a transaction can't toss.
    strategy.choose(saved, order, tx.now.ms() % 2 == 0)
  } else {
    panic("a person's turn only comes due if they've bowed out")
  }

  db.bars.put(key, saved.after(move, tx.now))
  prove if consistency.is_valid(old db) and contest_consistency.is_valid(old db) {
    contest_consistency.is_only_behind_in(db, key.0)
  }

  db.update_contest(key.0)
}
