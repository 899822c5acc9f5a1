// These tests make the contests invalid on purpose. The mutations never do, so nothing else would
// notice if a part of `is_valid` were weakened.
import server/scenarios { kill, start_build }
import ./bar { Bar, Status }
import ./contest { Contest }
import ./contests
import ./main { play }
import ./scripted_bars { play_bars }
import ./scripted_contests { in_contest, start_contest, table_of }
import ./state { open_contest, sample_state }

// The shed's first bar is finished, and its second has this status.
fn fault_with(saved: [Contest], status: Status = :scrapped) -> Fault? {
  var sample = sample_state()
  _ = sample.bars.update(("shed", 2), bar => { bar.status = status })
  for i, contest in saved { sample.contests.put(("shed", i + 1), contest) }
  first_fault(sample)
}

test "only the latest contest is open, and it's on the latest bar" {
  on_first = Contest { ..open_contest, last_bar: 1 }
  on_second = Contest(3, ["ann", "bo"], 2)
  expect fault_with([Contest { ..on_first, is_called_off: true }, on_second]) is none
  expect fault_with([open_contest, on_second]) == :out_of_sequence
  expect fault_with([each(on_first, Contest { ..open_contest, last_bar: 3 })]) == :out_of_sequence
  expect fault_with([Contest { ..open_contest, is_called_off: true }], status: :in_play)
    == :out_of_sequence
}

test "a contest counts each bar that finished while it was open, once, and no other" {
  expect fault_with([open_contest], status: each(Status.in_play, :scrapped)) is none
  expect fault_with([open_contest], status: :finished) == :miscounted
  counted: List<Int> = each([], [1, 1], [1, 2], [0, 1])
  expect fault_with([Contest { ..open_contest, counted }]) == :miscounted
  expect fault_with([Contest { ..open_contest, first_bar: 2 }]) == :miscounted
}

test "a contest's votes lapse, and it's called off, as soon as that's due" {
  with_bos = Contest { ..open_contest, votes: ["bo"] }
  expect fault_with([with_bos]) is none
  expect fault_with([with_bos], status: :in_play) == :overdue
  overdue = each(
    Contest { ..open_contest, votes: ["bo", "ann"] },
    Contest { ..open_contest, votes: ["cy"] },
    Contest { ..open_contest, entrants: ["cy", "di"] },
    Contest { ..open_contest, length: most_bars },
  )

  expect fault_with([overdue]) == :overdue
}

test "a new release starts on the contests that real play leaves" with scenarios {
  play(() => {
    shed = in_contest()
    shed.abandon(shed.ann)
    play_bars(shed, [:tie, :second_on_nerve, :no_score])
    start_contest(shed, 5)
    play_bars(shed, [:second_scores])
    shed.bo.send(Server.contests.vote(shed.id, 5, true))
    kill()
    start_build(1, [])
    shed.ann.send(Server.contests.vote(shed.id, 5, true))
    expect table_of(shed) == ["1 Bo 2 3 wins", "2 Ann 2 2"]
    expect shed.ann.send(Server.contests.vote(shed.id, 5, false)) fails e
      and e.message == "No contest is open."
  })
}
