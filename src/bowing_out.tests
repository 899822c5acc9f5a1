// Bowing out, as the server plays it. bowing_out_pages.tests has what people see.
import tasks
import server/scenarios { TestClient, kill, stored_rows, wait }
import ../share/steel { Move }
import ./account { signed_in }
import ./bars
import ./departures
import ./friends { Friends, at_first_bar, gather, quench_all }
import ./main { play }
import ./membership
import ./people
import ./scripted_bars { Ending, after_bo_goes, at_usual_bar, start_next_bar, until_bo_goes }
import ./standings
import ./workshops

with scenarios

fn moves(shed: Friends) -> List<Move> { shed.seen_by(shed.ann).history.map(turn => turn.move) }

fn points(shed: Friends) -> List<Text> {
  shed.ann.send(Server.standings.list(shed.id)).map(it => "{it.name} {it.points}")
}

test "the last section of someone who bows out is quenched as their move, and scores" {
  play(() => {
    shed = at_usual_bar()
    shed.take_turns(until_bo_goes)
    shed.bow_out(shed.bo)
    shown = shed.seen_by(shed.ann)
    expect shown.history[5..].map(turn => (Int(turn.seat), turn.move)) == [(1, Move.quench(1))]
    expect shown.seat == 0
    shed.take_turns(after_bo_goes)
    expect shed.heats() == [4, 5, 10, 0] and points(shed) == ["Ann 2", "Bo 1"]
  })
}

test "a gray section is left alone" {
  play(() => {
    shed = at_usual_bar()
    shed.take_turns(List.filled(5, Move.torch(1)))
    shed.bow_out(shed.bo)
    shed.take_turns([:quench(0), :quench(2)])
    expect shed.heats() == [5, 15, 5, 0] and points(shed) == ["Ann 1", "Bo 0"]
    expect shed.seen_by(shed.ann).sections.map(it => it.steel.is_quenched)
      == [true, false, true, true]
  })
}

test "their sections are quenched on their own turns, and can be heated until then" {
  play(() => {
    shed = at_usual_bar()
    shed.bow_out(shed.bo)
    expect moves(shed).is_empty()
    for position in [1, 3, 3] {
      shed.move(shed.ann, :torch(position))
      wait(2s)
    }

    expect moves(shed) == [:torch(1), :quench(1), :torch(3), :quench(3), :torch(3)]
    expect shed.heats() == [1, 3, 3, 3]
  })
}

test "they make no move of their own, even while the torch is with them" {
  play(() => {
    shed = at_usual_bar()
    shed.bow_out(shed.bo)
    shed.move(shed.ann, :torch(0))
    listed = shed.bo.send(Server.workshops.mine())
    expect listed[0].torch_holder == "Bo" and not listed[0].is_your_turn
    expect shed.bo.send(
      Server.bars.play(shed.id, 1, 1, each(:torch(0), :quench(1), :quench(3)))
    ) fails e and e.message == "You've bowed out of this bar."
  })
}

fn check_refused(shed: Friends, person: TestClient, number: Int, reason: Str) {
  before = stored_rows("bars")
  expect person.send(Server.bars.bow_out(shed.id, number)) fails e and e.message.starts_with(reason)
  wait(2s)
  expect stored_rows("bars") == before
}

test "it's refused for a stranger, an onlooker and someone with nothing left to quench" {
  play(() => {
    var shed = at_usual_bar()
    check_refused(shed, shed.cy, 1, "You aren't in this workshop.")
    di = shed.welcome("Di")
    check_refused(shed, di, 1, "You aren't on this bar.")
    shed.take_turns(Ending.no_score.moves()[..3])
    check_refused(shed, shed.ann, 1, "Both of your sections are already quenched or gray.")
  })
}

test "it's refused on a bar that has ended, before the next and during it" {
  is_scrapped = each(false, true)
  play(() => {
    shed = at_usual_bar()
    if is_scrapped { shed.abandon(shed.ann) } else { shed.quench_out() }
    check_refused(shed, shed.bo, 1, "This bar has ended.")
    check_refused(shed, shed.bo, 2, "There's no such bar.")
    start_next_bar(shed)
    check_refused(shed, shed.bo, 1, "This bar has ended.")
    expect moves(shed).is_empty()
  })
}

test "a second press changes nothing" {
  play(() => {
    shed = at_first_bar()
    shed.take_turns(quench_all[..1])
    shed.bow_out(shed.bo)
    check_refused(shed, shed.bo, 1, "You've bowed out of this bar.")
    expect moves(shed) == quench_all[..2]
  })
}

// ## What it leaves alone

test "it neither puts the torch holder's screen out of date, nor gives them more time" {
  is_skipped = each(false, true)
  play(() => {
    shed = at_first_bar()
    wait(88s)
    shed.bow_out(shed.cy)
    (player, move): (TestClient, Move) = if is_skipped {
      (copy shed.cy, :skip)
    } else {
      (copy shed.ann, :torch(0))
    }

    player.send(Server.bars.play(shed.id, 1, 0, move))
    expect moves(shed) == [move]
  })
}

test "they're still on the bar, so they don't go and it can't be scrapped at once" {
  play(() => {
    shed = at_usual_bar()
    shed.bow_out(shed.bo)
    refused = [Server.departures.remove(shed.id, shed.id_of("Bo")), Server.bars.scrap(shed.id, 1)]
    for call in refused { expect shed.ann.send(call) fails e and e.kind is :invalid }
    expect shed.bo.send(Server.departures.leave(shed.id)) fails e and e.kind is :invalid
  })
}

test "no move is made for them on the next bar, or on one in another workshop" {
  play(() => {
    shed = at_usual_bar()
    den = shed.bo.send(Server.workshops.open("The Den"))
    shed.bo.send(Server.membership.add_apprentice(den))
    shed.bo.send(Server.bars.start(den, 1))

    // The bar is scrapped with both of his quenches still to come.
    shed.bow_out(shed.bo)
    shed.ann.send(Server.departures.hand_over(shed.id, shed.id_of("Bo")))
    wait(90s)
    shed.bo.send(Server.bars.scrap(shed.id, 1))
    start_next_bar(shed)
    wait(1h)
    expect stored_rows("bars").size == 3
    for (id, number) in [(copy shed.id, 2), (den, 1)] {
      shed.bo.send(Server.bars.play(id, number, 0, :torch(0)))
    }
  })
}

test "the bar ends after round 10 as ever, and a match that's left unquenched scores" {
  play(() => {
    shed = at_usual_bar()
    shed.take_turns(List.filled(3, Move.torch(3)))
    for _ in 0..16 {
      wait(90s)
      shed.move(if shed.seen_by(shed.ann).seat == 0 { shed.bo } else { shed.ann }, :skip)
    }

    shed.bow_out(shed.bo)
    expect moves(shed)[19..] == [:quench(1)] and shed.heats() == [0, 0, 3, 9]
    expect points(shed) == ["Bo 1", "Ann 0"]
  })
}

// ## Races and failures

test "when all six bow out at once, the bar is finished within two seconds" {
  play(() => {
    var shed = gather()
    for name in ["Di", "Ed", "Flo"] { _ = shed.welcome(name) }
    people = shed.everyone()
    shed.ann.send(Server.bars.start(shed.id, 1))
    simulate(only: [], () => {
      replies = tasks.map_index(6, i => people[i].post_call(Server.bars.bow_out(shed.id, 1)))
      expect replies.all(reply => reply.status() < 300)
      wait(2s)
      expect moves(shed) == List.filled_by(12, position => Move.quench(position))
    })
  })
}

test "when two presses race a skip and their own torch, that turn is used once" {
  play(() => {
    shed = at_usual_bar()
    shed.take_turns([:torch(0)])
    wait(90s)
    simulate(only: [], () => {
      racers = [
        (copy shed.bo, Server.bars.bow_out(shed.id, 1)),
        (copy shed.bo, Server.bars.bow_out(shed.id, 1)),
        (copy shed.bo, Server.bars.play(shed.id, 1, 1, :torch(3))),
        (copy shed.ann, Server.bars.play(shed.id, 1, 1, :skip)),
      ]

      accepted = tasks.map_index(4, i => racers[i].0.post_call(racers[i].1).status() < 300)
      wait(2s)
      expect accepted[0] != accepted[1] and not (accepted[2] and accepted[3])
      used: Move = if accepted[2] { :torch(3) } else if accepted[3] { :skip } else { :quench(1) }
      expect moves(shed) == [:torch(0), used]
    })
  })
}

test "their section is quenched once, even if the server crashes or its disk fails" {
  play(() => {
    shed = at_usual_bar()
    shed.take_turns([:torch(0)])
    (same_call, press) =
      (shed.bo.with_header("idempotency-key", "k1"), Server.bars.bow_out(shed.id, 1))
    simulate(() => {
      _ = same_call.post_call(press)
      wait(2s)
    })

    same_call.send(press)
    wait(2m)
    expect moves(shed) == [:torch(0), :quench(1)]
  })
}

test "the quenches go on after a restart, and when their account has been disabled" {
  play(() => {
    shed = at_usual_bar()
    shed.bow_out(shed.bo)
    signed_in("admin").send(Server.people.set_disabled(shed.id_of("Bo"), true))
    shed.move(shed.ann, :torch(0))
    kill()
    wait(1h)
    scenarios.start([])
    wait(2s)
    shed.move(shed.ann, :torch(0))
    wait(2s)
    expect moves(shed) == [:torch(0), :quench(1), :torch(0), :quench(3)]
  })
}
