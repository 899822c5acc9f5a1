import server/scenarios { Reply, TestClient, anonymous, served_routes, wait }
import server/two_worlds
import ../share/steel { Move }
import ./account { joined, signed_in }
import ./apprentice
import ./bars
import ./contests
import ./departures
import ./friends { Friends, gather, without_cy }
import ./main { play, play_unthrottled }
import ./membership
import ./order { Order }
import ./scripted_bars { Ending, play_bars, usual }
import ./scripted_contests { in_contest }
import ./workshops

const proofs: Str = embed "secrecy.stet"

// These are no part of the game, and are left to the searches below.
const other_routes = """
  account/my_name account/is_staff account/is_admin
  account/join account/sign_in account/change_password reset/send_link reset/set_password
  people/list people/invite people/withdraw people/set_role people/set_disabled
  sign_out session live /assets/* /* /healthz
  """

test "every route of the game has a proof in secrecy.stet, so give a new one its own"
    with scenarios {
  play(() => {
    served = served_routes().map(((_, path)) => Text(path.trim_prefix("/_calls/")))
    unproved = served.filter(route => not proofs.contains("\npub fn {route.replace("/", "_")}("))
    expect unproved.sorted() == other_routes.words().list().map(route => Text(route)).sorted()
  })
}

// A proof is about one call. These tests search every route, including any that's added later.
// In this one the whole deal differs, so it's for people who aren't on the bar.
test "nothing that an onlooker can call depends on the orders that were dealt" with scenarios {
  set_time_limit(5m)
  two_worlds.run(play_unthrottled, worlds => {
    shed = gather()
    (latecomer, admin) = (joined("Di"), signed_in("admin"))
    _ = worlds.secretly_either(
      owner: shed.ann,
      outsiders: [copy latecomer, admin, anonymous()],
      () => deal(shed, [1, 0]),
      () => deal(shed, [0, 1]),
    )
    _ = latecomer.send(Server.membership.join(shed.code))
    shed.take_turns([:torch(0), :torch(1), :quench(2)])
    _ = practice_contest(latecomer)
  })
}

// Starting bar 0 is refused, but still draws orders, so it changes what bar 1 is dealt after it.
fn deal(shed: Friends, numbers: [Int]) -> Reply {
  replies = numbers.map(number => shed.ann.post_call(Server.bars.start(shed.id, number)))
  replies.first_where(reply => reply.status() < 300) else panic("bar 1 wasn't started")
}

// Here only Bo's order differs. He ends up with a quenched match and a live one in the first world,
// and with neither in the second.
test "nothing that a rival or the host can call depends on another player's order" with scenarios {
  set_time_limit(5m)
  is_scrapped = each(false, true)
  two_worlds.run(play_unthrottled, worlds => {
    var shed = gather()
    others = Order { first: :brown, second: :blue }
    _ = worlds.secretly_either(
      owner: shed.bo,
      outsiders: [copy shed.ann, copy shed.cy],
      () => shed.deal(1, [others, Order { first: :straw, second: :purple }, others]),
      () => shed.deal(1, [others, Order { first: :blue, second: :brown }, others]),
    )

    for move in [Move.torch(1), :quench(1), :torch(4), :torch(4), :torch(4), :torch(0)] {
      draw_refusals(shed, shed.ann)
      draw_refusals(shed, shed.cy)
      shed.take_turns([move])
    }

    draw_refusals(shed, shed.ann)
    _ = shed.welcome("Di")
    shed.ann.send(Server.departures.hand_over(shed.id, shed.id_of("Cy")))
    shed.cy.send(Server.departures.remove(shed.id, shed.id_of("Di")))
    shed.cy.send(Server.membership.change_code(shed.id))
    shed.cy.send(Server.departures.hand_over(shed.id, shed.id_of("Ann")))
    shed.ann.send(Server.membership.change_code(shed.id))
    shed.take_turns([:torch(0)])
    wait(90s)
    if is_scrapped {
      for rival in [copy shed.ann, copy shed.cy] { shed.bow_out(rival) }
      shed.ann.send(Server.bars.scrap(shed.id, 1))
    }

    wait(168h)
    for rival in [copy shed.cy, copy shed.ann] {
      rival.send(Server.departures.take_over(shed.id))

      // Nobody can leave this workshop during the bar, so this shows the search how it's done.
      rival.send(Server.departures.leave(practice_contest(rival)))
    }
  })
}

// Bar 1 has shown what Bo wanted there, so to learn that it's the same again is to learn it all.
test "nothing that a rival can call tells whether a player's order is the same as before"
    with scenarios {
  set_time_limit(5m)
  two_worlds.run(play_unthrottled, worlds => {
    shed = without_cy()
    (anns, shown) =
      (Order { first: :brown, second: :blue }, Order { first: :straw, second: :purple })
    _ = shed.deal(1, [anns, shown])
    shed.quench_out()

    // Bo has the first seat on bar 2.
    _ = worlds.secretly_either(
      owner: shed.bo,
      outsiders: [copy shed.ann],
      () => shed.deal(2, [shown, anns]),
      () => shed.deal(2, [Order { first: :blue, second: :brown }, anns]),
    )

    // These show the search how Ann's other writes go.
    _ = shed.cy.send(Server.membership.join(shed.code))
    shed.ann.send(Server.departures.remove(shed.id, shed.id_of("Cy")))
    shed.ann.send(Server.departures.hand_over(shed.id, shed.id_of("Bo")))
    wait(168h)
    shed.ann.send(Server.departures.take_over(shed.id))
    _ = practice_contest(shed.ann)
  })
}

// In the first world Bo's straw is quenched with 1 nerve, and in the second it's a miss.
test "nothing that a rival in a contest can call depends on an order, until its bar is finished"
    with scenarios {
  set_time_limit(5m)
  is_scrapped = each(false, true)
  two_worlds.run(play_unthrottled, worlds => {
    shed = in_contest()
    play_bars(shed, [:tie])
    shed.ann.send(Server.contests.vote(shed.id, 1, true))
    _ = worlds.secretly_either(
      owner: shed.bo,
      outsiders: [copy shed.ann],
      () => shed.deal(2, [usual, usual]),
      () => shed.deal(2, [Order { first: :blue, second: :brown }, usual]),
    )

    shed.take_turns(Ending.second_on_nerve.moves()[..4])
    _ = shed.cy.send(Server.membership.join(shed.code))
    expect shed.ann.send(Server.contests.vote(shed.id, 2, true)) fails e and e.kind is :invalid
    _ = practice_contest(shed.ann)
    shed.ann.send(Server.departures.hand_over(shed.id, shed.id_of("Bo")))
    shed.bo.send(Server.departures.hand_over(shed.id, shed.id_of("Ann")))
    if is_scrapped {
      shed.abandon(shed.ann)
      for voter in [copy shed.ann, copy shed.bo] {
        voter.send(Server.contests.vote(shed.id, 2, true))
      }

      shed.ann.send(Server.contests.start(shed.id, 3, 3))
    }
  })
}

// Shows the search how a contest is started and called off, in a new workshop. Returns its id.
fn practice_contest(host: TestClient) -> Text {
  id = host.send(Server.workshops.open("A Den"))
  host.send(Server.membership.add_apprentice(id))
  host.send(Server.contests.start(id, 1, 3))
  host.send(Server.bars.scrap(id, 1))
  host.send(Server.contests.vote(id, 1, true))
  host.send(Server.departures.remove(id, apprentice.ids[0]))
  id
}

// The writes that two_worlds makes up seldom get past the count of moves, so this sends those that
// do, and the others that are refused while a bar is in play.
fn draw_refusals(shed: Friends, prier: TestClient) {
  shown = shed.seen_by(prier)
  var moves: List<Move> = [:quench(1), :quench(4), :torch(6), :skip]
  if not shown.players[shown.seat].is_you { moves.extend([:torch(1), :torch(4)]) }
  for move in moves { expect shed.move(prier, move) fails e and e.kind is :invalid }

  refused = [
    Server.bars.play(shed.id, 1, shown.history.size + 1, :torch(1)),
    Server.bars.scrap(shed.id, 1),
    Server.bars.start(shed.id, 2),
    Server.contests.start(shed.id, 2, 3),
    Server.contests.vote(shed.id, 1, true),
    Server.departures.leave(shed.id),
    Server.departures.take_over(shed.id),
    Server.departures.remove(shed.id, shed.id_of("Bo")),
  ]

  for call in refused {
    expect prier.send(call) fails e and e.kind is :invalid | :forbidden
  }
}
