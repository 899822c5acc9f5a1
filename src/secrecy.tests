import server/scenarios { Reply, anonymous }
import server/two_worlds
import ./account { joined, signed_in }
import ./bars
import ./friends { Friends, gather }
import ./main { play }
import ./membership

// The proofs cover the queries that they name. This covers every route, including any that's added
// later, but only for people who aren't on the bar, since a new deal changes every player's order.
test "nothing that an onlooker can call depends on the orders that were dealt" with scenarios {
  set_time_limit(5m)
  two_worlds.run(play, worlds => {
    shed = gather()
    (latecomer, admin) = (joined("Di"), signed_in("admin"))
    _ = worlds.secretly_either(
      owner: shed.ann,
      outsiders: [copy latecomer, admin, anonymous()],
      () => deal(shed, [1, 0]),
      () => deal(shed, [0, 1]),
    )
    _ = latecomer.send(Server.membership.join(shed.code))
    shed.take_turns([:torch(0), :torch(1), :quench(2)])
  })
}

// Starting bar 0 is refused, but still draws orders, so it changes what bar 1 is dealt after it.
fn deal(shed: Friends, numbers: [Int]) -> Reply {
  replies = numbers.map(number => shed.ann.post_call(Server.bars.start(shed.id, number)))
  replies.first_where(reply => reply.status() < 300) else panic("bar 1 wasn't started")
}
