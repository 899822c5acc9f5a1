import server/scenarios { kill, start }
import ./departures
import ./friends { without_cy }
import ./main { play }
import ./membership
import ./scripted_bars { Ending, play_bars, start_next_bar }
import ./scripted_contests { contest_of, in_contest, start_contest, table_of }
import ./standings

with scenarios

test "nerve breaks a tie on points, and a bar counts only from its last move" {
  play(() => {
    shed = in_contest()
    expect table_of(shed) == ["1 Ann 0 0", "1 Bo 0 0"]
    play_bars(shed, [:tie])
    start_next_bar(shed)
    for move in Ending.second_on_nerve.moves() {
      expect table_of(shed) == ["1 Ann 1 1", "1 Bo 1 1"] and contest_of(shed).counted == [1]
      shed.take_turns([move])
    }

    expect shed.heats() == [4, 5, 4, 1]
    expect table_of(shed) == ["1 Ann 2 3", "2 Bo 2 2"] and contest_of(shed).status == :open
    play_bars(shed, [:no_score])
    expect table_of(shed) == ["1 Ann 2 3 wins", "2 Bo 2 2"]
  })
}

test "points come before nerve, a tie on both is shared, and nobody wins with no points" {
  (played, expected): (List<Ending>, List<Text>) = each(
    ([:second_on_nerve, :second_scores, :no_score], ["1 Ann 2 1 wins", "2 Bo 1 2"]),
    ([:tie, :tie, :tie], ["1 Ann 3 3 wins", "1 Bo 3 3 wins"]),
    ([:no_score, :no_score, :no_score], ["1 Ann 0 0", "1 Bo 0 0"]),
  )

  play(() => {
    shed = in_contest()
    play_bars(shed, played)
    expect table_of(shed) == expected and contest_of(shed).status == :decided
  })
}

test "a longer contest is decided by its own last bar" {
  length = each(5, 7)
  play(() => {
    shed = without_cy()
    start_contest(shed, 1, length: length)
    play_bars(shed, List.filled(length - 1, Ending.no_score))
    expect contest_of(shed).status == :open
    play_bars(shed, [:second_scores])
    expect table_of(shed) == ["1 Bo 1 0 wins", "2 Ann 0 0"]
  })
}

test "a contest outlasts a scrap, a restart and a new host, and later bars leave it as it was" {
  play(() => {
    shed = in_contest()
    play_bars(shed, [:second_scores])
    start_next_bar(shed)
    shed.abandon(shed.ann)
    kill()
    start([])
    shed.ann.send(Server.departures.hand_over(shed.id, shed.id_of("Bo")))
    play_bars(shed, [:no_score, :tie])
    ended = contest_of(shed)
    expect table_of(shed) == ["1 Bo 2 1 wins", "2 Ann 1 1"] and ended.counted == [1, 3, 4]
    expect shed.bo.send(Server.contest_views.current(shed.id)) == ended

    play_bars(shed, [:second_scores])
    expect shed.bo.send(Server.standings.list(shed.id)).map(it => it.points) == [3, 1]
    expect shed.bo.send(Server.contest_views.current(shed.id)) is none
    start_contest(shed, 6)
    expect table_of(shed, number: 2) == ["1 Ann 0 0", "1 Bo 0 0"] and contest_of(shed) == ended
    expect shed.ann.send(Server.contest_views.current(shed.id))?.number == 2
  })
}

test "a guest scores in the standings, but has no place in the contest" {
  play(() => {
    shed = in_contest()
    play_bars(shed, [:second_scores])
    _ = shed.cy.send(Server.membership.join(shed.code))
    start_next_bar(shed)
    shed.finish_matching([1, 4])  // The seats are Bo, Cy and Ann.
    start_next_bar(shed)
    shed.finish_matching([])
    expect table_of(shed) == ["1 Bo 1 0 wins", "2 Ann 0 0"]
    expect shed.cy.send(Server.standings.list(shed.id)).map(it => "{it.name} {it.points}")
      == ["Cy 2", "Bo 1", "Ann 0"]
  })
}

test "an entrant who leaves keeps their score, and scores again when they're back" {
  play(() => {
    shed = in_contest()
    play_bars(shed, [:second_on_nerve])
    shed.ann.send(Server.departures.leave(shed.id))
    _ = shed.cy.send(Server.membership.join(shed.code))
    play_bars(shed, [:second_scores])  // Cy scores.
    expect table_of(shed) == ["1 Bo 1 2", "2 Ann 1 1"]
    shed.cy.send(Server.departures.leave(shed.id))
    _ = shed.ann.send(Server.membership.join(shed.code))
    play_bars(shed, [:tie])
    expect table_of(shed) == ["1 Bo 2 3 wins", "2 Ann 2 2"]
  })
}

test "an apprentice is an entrant, and its move can decide the contest" {
  play(() => {
    shed = without_cy()
    shed.bo.send(Server.departures.leave(shed.id))
    shed.ann.send(Server.membership.add_apprentice(shed.id))
    start_contest(shed, 1)
    for number in 1..=3 {
      if number > 1 { start_next_bar(shed) }
      shed.quench_out()
      expect contest_of(shed).counted.size == number
    }

    expect table_of(shed) == ["1 Cinder 6 0 wins", "2 Ann 0 0"]
  })
}

test "an outsider learns nothing of a contest, and a member is told if there's no such one" {
  play(() => {
    shed = in_contest()
    refusal = "You aren't in this workshop. To join one, ask for its invitation."
    id: Text = each(copy shed.id, "nowhere")
    expect shed.cy.send(Server.contest_views.current(id)) fails e and e.message == refusal
    expect shed.cy.send(Server.contest_views.list(id)) fails e and e.message == refusal
    expect shed.cy.send(Server.contest_views.numbered(id, each(1, 2))) fails e
      and e.message == refusal
    expect shed.bo.send(Server.contest_views.numbered(shed.id, 2)) fails e
      and e.message == "There's no such contest."
  })
}
