import tasks
import server/scenarios { stored_rows, wait }
import ./bars { start_and_scrap }
import ./departures
import ./friends { Friends, without_cy }
import ./main { play }
import ./membership
import ./scripted_contests { contest_of }

with scenarios

// How many contests and bars the server has saved.
fn saved() -> (Int, Int) { (stored_rows("contests").size, stored_rows("bars").size) }

test "a start that's refused leaves no contest and no bar" {
  play(() => {
    shed = without_cy()
    expect shed.bo.send(Server.contests.start(shed.id, 1, 3)) fails e
      and e.message == "Only the host can start a contest."
    expect shed.cy.send(Server.contests.start(shed.id, 1, 3)) fails e and e.kind is :not_found
    for length in [Int.min_value(), 0, 1, 4, 9, Int.max_value()] {
      expect shed.ann.send(Server.contests.start(shed.id, 1, length)) fails e
        and e.message == "A contest has 3, 5 or 7 bars."
    }

    for number in [Int.min_value(), 0, 2, Int.max_value()] {
      expect shed.ann.send(Server.contests.start(shed.id, number, 3)) fails e and e.kind is :invalid
    }

    shed.bo.send(Server.departures.leave(shed.id))
    expect shed.ann.send(Server.contests.start(shed.id, 1, 3)) fails e
      and e.message == "A bar needs at least 2 toolmakers."
    expect saved() == (0, 0)
  })
}

test "a contest doesn't start during a bar, or while another is open" {
  play(() => {
    shed = without_cy()
    shed.ann.send(Server.bars.start(shed.id, 1))
    expect shed.ann.send(Server.contests.start(shed.id, each(1, 2), 3)) fails e
      and e.message == "Another bar has been started since your screen was drawn."
    expect saved() == (0, 1)

    shed.abandon(shed.ann)
    shed.ann.send(Server.contests.start(shed.id, 2, each(3, 5, 7)))
    expect shed.seen_by(shed.bo).players.map(player => player.name) == ["Bo", "Ann"]
    shed.abandon(shed.ann)
    expect shed.ann.send(Server.contests.start(shed.id, 3, 3)) fails e
      and e.message == "A contest is already open. Finish it or call it off first."
    expect saved() == (1, 2)
  })
}

test "two presses at once start one contest and one bar" {
  play(() => {
    shed = without_cy()
    simulate(only: [], () => {
      replies = tasks.map_index(2, _ => shed.ann.post_call(Server.contests.start(shed.id, 1, 3)))
      expect replies.count(reply => reply.status() < 300) == 1 and saved() == (1, 1)
    })
  })
}

test "a contest and its first bar are saved together, even if the server crashes or its disk fails" {
  play(() => {
    shed = without_cy()
    _ = simulate(() => shed.ann.post_call(Server.contests.start(shed.id, 1, 3)))
    expect saved() is (0, 0) | (1, 1)
  })
}

test "a contest is open until it has its last finished bar, and goes with its workshop" {
  play(() => {
    shed = without_cy()
    shed.ann.send(Server.contests.start(shed.id, 1, 3))
    shed.abandon(shed.ann)
    for number in 2..=4 {
      expect shed.ann.send(Server.contests.start(shed.id, number, 3)) fails e and e.kind is :invalid
      shed.ann.send(Server.bars.start(shed.id, number))
      shed.quench_out()
    }

    shed.ann.send(Server.contests.start(shed.id, 5, 3))
    shed.abandon(shed.ann)
    expect saved() == (2, 5)
    for member in [copy shed.ann, copy shed.bo] { member.send(Server.departures.leave(shed.id)) }
    expect saved() == (0, 0)
  })
}

test "a contest needs room for all of its bars, and its first is one of the day's starts" {
  set_time_limit(5m)
  play(() => {
    shed = without_cy()
    shed.bo.send(Server.departures.leave(shed.id))
    shed.ann.send(Server.membership.add_apprentice(shed.id))
    start_and_scrap(shed, 1, 1000)
    expect shed.ann.send(Server.contests.start(shed.id, 1001, 3)) fails e
      and e.message.starts_with("You've started 1,000 bars")

    wait(48h)
    start_and_scrap(shed, 1001, 1997)
    wait(48h)
    expect shed.ann.send(Server.contests.start(shed.id, 1998, 5)) fails e
      and e.message == "This workshop hasn't room for 5 more bars. It holds 2,000."
    shed.ann.send(Server.contests.start(shed.id, 1998, 3))
    expect saved() == (1, 1998) and contest_of(shed).status == :open
    shed.ann.send(Server.bars.scrap(shed.id, 1998))
    expect contest_of(shed).status == :called_off
    expect shed.ann.send(Server.contests.start(shed.id, 1999, 3)) fails e
      and e.message == "This workshop hasn't room for 3 more bars. It holds 2,000."
    expect saved() == (1, 1998)
  })
}
