import tasks
import server/scenarios { TestClient, kill, start, stored_rows, wait }
import ./account { joined }
import ./friends { Friends, at_first_bar, gather, quench_all, without_cy }
import ./main { play }
import ./bar_views
import ./departures
import ./membership
import ./order
import ./workshops

with scenarios

test "only the host starts a bar, and only one at a time" {
  play(() => {
    shed = gather()
    expect shed.bo.send(Server.bars.start(shed.id, 1)) fails e
      and e.message == "Only the host can start a bar."
    expect joined("Mal").send(Server.bars.start(shed.id, 1)) fails e and e.kind is :not_found
    expect shed.ann.send(Server.bar_views.latest(shed.id)) is none

    shed.ann.send(Server.bars.start(shed.id, 1))
    for number in [Int.min_value(), 0, 1, 2, 3, Int.max_value()] {
      expect shed.ann.send(Server.bars.start(shed.id, number)) fails e and e.kind is :invalid
    }
  })
}

test "a host can't play alone" {
  play(() => {
    ann = joined("Ann")
    id = ann.send(Server.workshops.open("The Shed"))
    expect ann.send(Server.bars.start(id, 1)) fails e
      and e.message == "A bar needs at least 2 toolmakers."
  })
}

pub fn start_and_scrap(shed: Friends, first: Int, last: Int) {
  for number in first..=last {
    shed.ann.send(Server.bars.start(shed.id, number))
    shed.ann.send(Server.bars.scrap(shed.id, number))
    wait(1s)
  }
}

test "a person can start 1,000 bars in a day, and a workshop holds 2,000" {
  set_time_limit(5m)
  play(() => {
    // With only an apprentice on them, Ann can scrap her bars at once.
    shed = without_cy()
    shed.bo.send(Server.departures.leave(shed.id))
    shed.ann.send(Server.membership.add_apprentice(shed.id))
    start_and_scrap(shed, 1, 1000)
    expect shed.ann.send(Server.bars.start(shed.id, 1001)) fails e
      and e.message.starts_with("You've started 1,000 bars")
    garage_id = shed.bo.send(Server.workshops.open("Bo's Garage"))
    shed.bo.send(Server.membership.add_apprentice(garage_id))
    shed.bo.send(Server.bars.start(garage_id, 1))

    wait(48h)
    start_and_scrap(shed, 1001, 2000)
    wait(48h)
    expect shed.ann.send(Server.bars.start(shed.id, 2001)) fails e
      and e.message.starts_with("This workshop has had 2,000 bars")

    // The last to leave deletes them all, in one change.
    for friend in [copy shed.bo, copy shed.cy] {
      _ = friend.send(Server.membership.join(shed.code))
    }

    for member in [copy shed.ann, shed.bo, shed.cy] {
      member.send(Server.departures.leave(shed.id))
    }

    expect stored_rows("bars").size == 1
  })
}

test "each player is sent their own wanted colors, and a latecomer none" {
  play(() => {
    var shed = at_first_bar()
    _ = shed.welcome("Di")
    shown = shed.everyone().map(member => {
      shed.seen_by(member).sections.map(it => if it.wanted is none { "-" } else { "x" }).join("")
    })

    expect shown == ["x--x--", "-x--x-", "--x--x", "------"]
  })
}

// If two seats shared a draw, each player would know the other's order from their own.
test "each of six seats gets an order that was drawn for it alone" {
  play(() => {
    var shed = gather()
    for name in ["Di", "Ed", "Flo"] { _ = shed.welcome(name) }
    drawn = [7, 0, 5, 2, 6, 3].map(index => order.possible[index])
    _ = shed.deal(1, drawn)
    for seat, player in shed.everyone() {
      sections = shed.seen_by(player).sections
      expect sections[seat].wanted == drawn[seat].first
      expect sections[seat + 6].wanted == drawn[seat].second
    }
  })
}

test "the colors that a player was shown are the ones revealed, on the same sections" {
  play(() => {
    var shed = at_first_bar()
    owners = [copy shed.ann, shed.bo, shed.cy]
    wanted =
      List.filled_by(6, position => shed.seen_by(owners[position % 3]).sections[position].wanted)
    shed.quench_out()
    shed.ann.send(Server.bars.start(shed.id, 2))
    revealed = shed.welcome("Di").send(Server.bar_views.numbered(shed.id, 1))
    expect revealed.sections.map(section => section.wanted) == wanted
  })
}

test "the server refuses a move out of turn, on another's section, or from outside" {
  play(() => {
    var shed = at_first_bar()
    for other in [copy shed.bo, shed.welcome("Di")] {
      expect shed.move(other, :torch(1)) fails e and e.message == "It isn't your turn."
    }

    expect shed.move(shed.ann, :quench(1)) fails e
      and e.message == "Only its owner may quench a section."
    expect shed.move(shed.ann, :torch(6)) fails e and e.message == "This bar has no such section."
    expect joined("Mal").send(Server.bars.play(shed.id, 1, 0, :skip)) fails e
      and e.kind is :not_found
    expect shed.seen_by(shed.bo).history.is_empty()
  })
}

test "a move that arrives a round late isn't played" {
  play(() => {
    shed = at_first_bar()
    shed.take_turns([:torch(0), :torch(0), :torch(0)])
    expect shed.ann.send(Server.bars.play(shed.id, 1, 0, :torch(0))) fails e
      and e.message.starts_with("Play has moved on")
    expect shed.heats() == [9, 3, 0, 0, 0, 0]
  })
}

test "when a slow player moves just as two others skip them, one turn is used" {
  play(() => {
    shed = at_first_bar()
    expect shed.move(shed.bo, :skip) fails e and e.message == "They still have time to think."
    wait(90s)
    simulate(only: [], () => {
      racers = [
        (copy shed.ann, Move.torch(0)),
        (copy shed.bo, Move.skip),
        (copy shed.cy, Move.skip),
      ]
      replies =
        tasks.map_index(3, i => racers[i].0.post_call(Server.bars.play(shed.id, 1, 0, racers[i].1)))
      expect replies.count(reply => reply.contains("Play has moved on")) == 2
      expect shed.seen_by(shed.bo).history.size == 1
    })
  })
}

test "a torch is played once, even if the server crashes or its disk fails" {
  play(() => {
    shed = at_first_bar()
    (same_call, torch) =
      (shed.ann.with_header("idempotency-key", "k1"), Server.bars.play(shed.id, 1, 0, :torch(3)))
    _ = simulate(() => same_call.post_call(torch))
    same_call.send(torch)
    expect shed.heats() == [0, 0, 1, 3, 1, 0]
  })
}

test "a bar and its secrets are the same after a restart" {
  play(() => {
    shed = at_first_bar()
    shed.take_turns([:torch(0), :quench(1)])
    before = shed.seen_by(shed.cy)
    kill()
    start([])
    expect shed.seen_by(shed.cy).sections == before.sections
    shed.move(shed.cy, :torch(2))
    expect shed.heats() == [3, 1, 3, 1, 0, 0]
  })
}

test "finishing a bar shows every order, and the next player goes first on the next" {
  play(() => {
    shed = at_first_bar()
    shed.take_turns(quench_all[..5])
    expect shed.seen_by(shed.ann).sections.count(it => it.wanted is not none) == 2
    shed.take_turns(quench_all[5..])
    expect shed.seen_by(shed.ann).sections.all(it => it.wanted is not none)
    expect shed.move(shed.cy, :torch(0)) fails e and e.message == "This bar has ended."
    expect shed.ann.send(Server.bars.scrap(shed.id, 1)) fails e
      and e.message == "This bar has already ended."

    shed.ann.send(Server.bars.start(shed.id, 2))
    second = shed.seen_by(shed.ann)
    expect second.players.map(player => player.name) == ["Bo", "Cy", "Ann"]
    expect second.sections.count(it => it.wanted is not none) == 2
  })
}

// Starts a bar and scraps it. Returns its players, in turn order.
fn seating_of(shed: Friends, host: TestClient, number: Int) -> List<Text> {
  host.send(Server.bars.start(shed.id, number))
  shed.abandon(host)
  shed.seen_by(host).players.map(player => player.name)
}

test "nobody goes first twice running because someone has joined" {
  play(() => {
    var shed = gather()
    expect [1, 2, 3, 4].map(number => copy seating_of(shed, shed.ann, number)[0])
      == ["Ann", "Bo", "Cy", "Ann"]
    _ = shed.welcome("Di")
    expect seating_of(shed, shed.ann, 5) == ["Bo", "Cy", "Di", "Ann"]
  })
}

test "nobody loses their go at the first turn because someone has left" {
  play(() => {
    shed = gather()
    expect seating_of(shed, shed.ann, 1) == ["Ann", "Bo", "Cy"]
    shed.ann.send(Server.departures.leave(shed.id))
    expect seating_of(shed, shed.bo, 2) == ["Bo", "Cy"]
  })
}

test "only the host scraps a bar, which scores nothing and reveals nothing" {
  play(() => {
    shed = at_first_bar()
    shed.take_turns([:torch(0), :torch(0)])
    wait(90s)
    expect shed.bo.send(Server.bars.scrap(shed.id, 1)) fails e
      and e.message == "Only the host can scrap a bar."
    shed.ann.send(Server.bars.scrap(shed.id, 1))
    scrapped = shed.seen_by(shed.ann)
    expect scrapped.status == :scrapped and scrapped.players.all(player => player.points is none)
    expect scrapped.sections.count(it => it.wanted is not none) == 2
    shed.ann.send(Server.bars.start(shed.id, 2))
  })
}
