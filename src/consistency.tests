// These tests make the rows invalid on purpose. The mutations never do, so nothing else would
// notice if a part of `is_valid` were weakened.
import server/scenarios { kill, start_build }
import ./bars
import ./departures
import ./friends { at_first_bar }
import ./main { play }
import ./state { sample_state, set_order_owner }

fn fault_after(make_edit: fn(edit State)) -> Fault? {
  var sample = sample_state()
  make_edit(edit sample)
  first_fault(sample)
}

fn fault_with_members(id: Str, members: [Text]) -> Fault? {
  fault_after(db => {
    _ = db.workshops.update(id, workshop => { workshop.members = members })
  })
}

test "nobody is in a workshop twice" {
  expect fault_with_members("shed", ["ann", "bo", "cy"]) is none
  expect fault_with_members("shed", ["ann", "bo", each("ann", "bo")]) == :member_twice
}

test "a player stays in the workshop while their bar is in play" {
  expect fault_with_members("shed", ["cy", "bo", "ann"]) is none
  expect fault_with_members("shed", ["ann", "cy"]) == :player_gone
  expect fault_with_members("den", ["ann"]) is none  // Its bar has ended.
}

test "no bar outlasts its workshop" {
  id = each("shed", "den")
  expect fault_after(db => db.workshops.remove(id)) == :player_gone
}

test "bars are numbered from 1, and only the latest is in play" {
  in_play = sample_state().bars.get(("shed", 2)) else panic("the sample has a second bar")
  expect fault_after(db => db.bars.put(("shed", 3), in_play)) == :out_of_sequence
  (number, ended) = (each(0, 2), in_play.scrapped(in_play.changed_at))
  expect fault_after(db => db.bars.put(("idle", number), ended)) == :out_of_sequence
}

test "every seat has its player's order, on a finished bar too" {
  (number, seat) = (each(1, 2), each(0, 1))
  owner: Text? = each(none, "cy")
  expect fault_after(db => set_order_owner(edit db, ("shed", number, seat), owner))
    == :order_missing
}

test "a bar's history replays to its steel" {
  kept = each(0, 1)
  fault = fault_after(db => {
    _ = db.bars.update(("shed", 2), bar => bar.history.truncate(kept))
  })

  expect fault == :false_history
}

test "a new release starts on the rows that real play leaves" with scenarios {
  play(() => {
    shed = at_first_bar()
    shed.finish_matching([0])
    shed.cy.send(Server.departures.leave(shed.id))
    shed.ann.send(Server.bars.start(shed.id, 2))
    shed.abandon(shed.ann)
    shed.ann.send(Server.bars.start(shed.id, 3))
    shed.take_turns([:quench(0), :torch(1)])
    kill()
    start_build(1, [])
    shed.take_turns([:torch(3)])
    expect shed.heats() == [0, 3, 2, 3]
  })
}
