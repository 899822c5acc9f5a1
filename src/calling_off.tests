import tasks
import server/scenarios { TestClient, wait }
import ./bars
import ./contests
import ./departures
import ./friends { Friends, without_cy }
import ./main { play }
import ./membership
import ./scripted_bars { play_bars, start_next_bar }
import ./scripted_contests { contest_of, in_contest, start_contest, table_of }
import ./standings

with scenarios

fn vote(shed: Friends, voter: TestClient, is_for: Bool = true) {
  voter.send(Server.contests.vote(shed.id, shed.seen_by(voter).number, is_for))
}

fn voted(shed: Friends) -> List<Text> {
  contest_of(shed).voters.filter(it => it.has_voted).map(it => copy it.name)
}

// Ann, Bo and an apprentice are entrants, and Cy is a guest. After bar 2, only Bo has voted.
fn after_bos_vote() -> Friends {
  shed = without_cy()
  shed.ann.send(Server.membership.add_apprentice(shed.id))
  start_contest(shed, 1)
  _ = shed.cy.send(Server.membership.join(shed.code))
  for number in 1..=2 {
    if number == 2 { start_next_bar(shed) }
    expect vote(shed, shed.bo, is_for: number == 1) fails e
      and e.message == "You can only vote between bars."
    expect vote(shed, shed.cy) fails e and e.kind is :forbidden
    shed.quench_out()
    expect vote(shed, shed.cy) fails e and e.kind is :forbidden
    expect voted(shed) == []
    vote(shed, if number == 1 { shed.ann } else { shed.bo })
    expect contest_of(shed).status == :open
  }

  expect voted(shed) == ["Bo"] and contest_of(shed).voters.map(it => it.name) == ["Ann", "Bo"]
  shed
}

test "the last voter's vote calls a contest off, with no winner, and its bars stay in the standings" {
  play(() => {
    shed = after_bos_vote()
    standings = shed.cy.send(Server.standings.list(shed.id))
    vote(shed, shed.ann)
    expect contest_of(shed).status == :called_off
    expect table_of(shed) == ["1 Cinder 4 0", "2 Ann 0 0", "2 Bo 0 0"]
    expect shed.cy.send(Server.standings.list(shed.id)) == standings
    expect vote(shed, shed.bo, is_for: false) fails e and e.message == "No contest is open."
  })
}

test "a vote can be taken back, and a contest is called off when the last holdout leaves" {
  play(() => {
    shed = after_bos_vote()
    vote(shed, shed.bo, is_for: false)
    for _ in 0..2 { vote(shed, shed.ann) }
    expect voted(shed) == ["Ann"] and contest_of(shed).status == :open
    shed.bo.send(Server.departures.leave(shed.id))
    ended = contest_of(shed)
    expect ended.status == :called_off

    _ = shed.bo.send(Server.membership.join(shed.code))
    start_next_bar(shed)
    shed.quench_out()
    expect contest_of(shed) == ended
  })
}

test "going clears your own vote, and a change of host clears none" {
  play(() => {
    shed = after_bos_vote()
    shed.ann.send(Server.departures.hand_over(shed.id, shed.id_of("Cy")))
    wait(168h)
    shed.ann.send(Server.departures.take_over(shed.id))
    shed.cy.send(Server.departures.leave(shed.id))
    expect voted(shed) == ["Bo"]
    shed.bo.send(Server.departures.leave(shed.id))
    _ = shed.bo.send(Server.membership.join(shed.code))
    vote(shed, shed.ann)
    expect voted(shed) == ["Ann"] and contest_of(shed).status == :open
  })
}

test "a contest is called off when only guests are left" {
  play(() => {
    shed = in_contest()
    play_bars(shed, [:second_scores])
    _ = shed.cy.send(Server.membership.join(shed.code))
    shed.bo.send(Server.departures.leave(shed.id))
    expect contest_of(shed).status == :open
    shed.ann.send(Server.departures.leave(shed.id))
    expect contest_of(shed).status == :called_off and table_of(shed) == ["1 Bo 1 0", "2 Ann 0 0"]
  })
}

test "a vote from before the latest bar is refused, and so is an outsider's" {
  play(() => {
    shed = in_contest()
    play_bars(shed, [:second_scores, :no_score])
    expect shed.bo.send(Server.contests.vote(shed.id, each(1, 3), true)) fails e
      and e.message == "Another bar has been played since your screen was drawn."
    expect shed.cy.send(Server.contests.vote(shed.id, 2, true)) fails e and e.kind is :not_found
    expect voted(shed) == []
  })
}

test "votes at the same time all count" {
  play(() => {
    shed = in_contest()
    play_bars(shed, [:second_scores])
    simulate(only: [], () => {
      voters = [copy shed.ann, copy shed.bo]
      _ = tasks.map_index(2, i => voters[i].post_call(Server.contests.vote(shed.id, 1, true)))
      expect contest_of(shed).status == :called_off
    })
  })
}

test "if the last vote races a start, it either calls the contest off or is refused" {
  play(() => {
    shed = in_contest()
    play_bars(shed, [:second_scores])
    vote(shed, shed.ann)
    simulate(only: [], () => {
      replies = tasks.map_index(2, i => if i == 0 {
        shed.bo.post_call(Server.contests.vote(shed.id, 1, true))
      } else {
        shed.ann.post_call(Server.bars.start(shed.id, 2))
      })

      play_bars(shed, [:no_score])
      contest = contest_of(shed)
      if replies[0].status() < 300 {
        expect contest.status == :called_off and contest.counted == [1]
      } else {
        expect contest.status == :open and contest.counted == [1, 2] and voted(shed) == []
      }
    })
  })
}
