// Bowing out, as the server plays it. bowing_out_pages.tests has what people see.
import server/scenarios { TestClient, stored_rows, wait }
import ../share/steel { Move }
import ./bars
import ./friends { Friends, at_first_bar, quench_all }
import ./main { play }
import ./standings
import ./ways { Way, after_bo_goes, at_usual_bar, start_next_bar, until_bo_goes }

with scenarios

fn moves(shed: Friends) -> List<Move> { shed.seen_by(shed.ann).history.map(turn => turn.move) }

fn points(shed: Friends) -> List<Text> {
  shed.ann.send(Server.standings.list(shed.id)).map(it => "{it.name} {it.points}")
}

test "the last section of someone who bows out is quenched as their move, and scores" {
  play(() => {
    shed = at_usual_bar()
    shed.take_turns(until_bo_goes)
    shed.bow_out(shed.bo)
    shown = shed.seen_by(shed.ann)
    expect shown.history[5..].map(turn => (Int(turn.seat), turn.move)) == [(1, Move.quench(1))]
    expect shown.seat == 0
    shed.take_turns(after_bo_goes)
    expect shed.heats() == [4, 5, 10, 0] and points(shed) == ["Ann 2", "Bo 1"]
  })
}

test "a gray section is left alone" {
  play(() => {
    shed = at_usual_bar()
    shed.take_turns(List.filled(5, Move.torch(1)))
    shed.bow_out(shed.bo)
    shed.take_turns([:quench(0), :quench(2)])
    expect shed.heats() == [5, 15, 5, 0] and points(shed) == ["Ann 1", "Bo 0"]
    expect shed.seen_by(shed.ann).sections.map(it => it.steel.is_quenched)
      == [true, false, true, true]
  })
}

test "their sections are quenched on their own turns, and can be heated until then" {
  play(() => {
    shed = at_usual_bar()
    shed.bow_out(shed.bo)
    expect moves(shed).is_empty()
    for position in [1, 3, 3] {
      shed.move(shed.ann, :torch(position))
      wait(2s)
    }

    expect moves(shed) == [:torch(1), :quench(1), :torch(3), :quench(3), :torch(3)]
    expect shed.heats() == [1, 3, 3, 3]
  })
}

test "they make no move of their own, even while the torch is with them" {
  play(() => {
    shed = at_usual_bar()
    shed.bow_out(shed.bo)
    shed.move(shed.ann, :torch(0))
    expect shed.bo.send(
      Server.bars.play(shed.id, 1, 1, each(:torch(0), :quench(1), :quench(3)))
    ) fails e and e.message == "You've bowed out of this bar."
  })
}

fn check_refused(shed: Friends, person: TestClient, number: Int, reason: Str) {
  before = stored_rows("bars")
  expect person.send(Server.bars.bow_out(shed.id, number)) fails e and e.message.starts_with(reason)
  wait(2s)
  expect stored_rows("bars") == before
}

test "it's refused for a stranger, an onlooker and someone with nothing left to quench" {
  play(() => {
    shed = at_usual_bar()
    check_refused(shed, shed.cy, 1, "You aren't in this workshop.")
    check_refused(shed, shed.welcome("Di"), 1, "You aren't on this bar.")
    shed.take_turns(Way.z.moves()[..3])
    check_refused(shed, shed.ann, 1, "Both of your sections are already quenched or gray.")
  })
}

test "it's refused on a bar that has ended, before the next and during it" {
  is_scrapped = each(false, true)
  play(() => {
    shed = at_usual_bar()
    if is_scrapped { shed.abandon(shed.ann) } else { shed.take_turns(Way.z.moves()) }
    check_refused(shed, shed.bo, 1, "This bar has ended.")
    check_refused(shed, shed.bo, 2, "There's no such bar.")
    start_next_bar(shed)
    check_refused(shed, shed.bo, 1, "This bar has ended.")
    expect moves(shed).is_empty()
  })
}

test "a second press changes nothing" {
  play(() => {
    shed = at_first_bar()
    shed.take_turns(quench_all[..1])
    shed.bow_out(shed.bo)
    check_refused(shed, shed.bo, 1, "You've bowed out of this bar.")
    expect moves(shed) == quench_all[..2]
  })
}
