// These tests make the rows invalid on purpose. The mutations never do, so nothing else would
// notice if a part of `is_valid` were weakened.
import server/private_rows { Private }
import server/scenarios { kill, start_build }
import ./bars
import ./departures
import ./friends { at_first_bar }
import ./main { play }
import ./order
import ./state { sample_state }

fn edited(make_edit: fn(edit State)) -> State {
  var sample = sample_state()
  make_edit(edit sample)
  sample
}

fn with_members(members: [Text]) -> State {
  edited(db => {
    _ = db.workshops.update("shed", workshop => { workshop.members = members })
  })
}

test "nobody is in a workshop twice" {
  expect members_differ(with_members(["ann", "bo", "cy"]), "shed")
  expect not members_differ(with_members(["ann", "bo", each("ann", "bo")]), "shed")
}

test "a player stays in the workshop while their bar is in play" {
  expect players_are_members(with_members(["cy", "bo", "ann"]), ("shed", 2))
  without_bo = with_members(["ann", "cy"])
  expect players_are_members(without_bo, ("shed", 1))
  expect not players_are_members(without_bo, ("shed", 2))
}

test "no bar outlasts its workshop" {
  expect not players_are_members(edited(db => db.workshops.remove("shed")), ("shed", each(1, 2)))
}

test "bars are numbered from 1, and only the latest is in play" {
  expect is_in_sequence(sample_state(), ("shed", each(1, 2)))
  in_play = sample_state().bars.get(("shed", 2)) else panic("the sample has a second bar")
  expect not is_in_sequence(edited(db => db.bars.put(("shed", 3), in_play)), ("shed", 2))
  number = each(0, 2)
  ended = in_play.scrapped(in_play.changed_at)
  expect not is_in_sequence(edited(db => db.bars.put(("idle", number), ended)), ("idle", number))
}

test "every seat has its player's order, on a finished bar too" {
  (number, seat) = (each(1, 2), each(0, 1))
  expect is_dealt(sample_state(), ("shed", number))
  expect not is_dealt(edited(db => db.orders.remove(("shed", number, seat))), ("shed", number))
  anothers = Private("cy", order.possible[0])
  expect not is_dealt(
    edited(db => db.orders.put(("shed", number, seat), anothers)),
    ("shed", number),
  )
}

test "a bar's history replays to its steel" {
  expect replays_to_its_steel(sample_state(), ("shed", each(1, 2)))
  kept = each(0, 1)
  forgetful = edited(db => {
    _ = db.bars.update(("shed", 2), bar => bar.history.truncate(kept))
  })

  expect not replays_to_its_steel(forgetful, ("shed", 2))
}

test "a new release starts on the rows that real play leaves" with scenarios {
  play(() => {
    shed = at_first_bar()
    shed.finish_matching([0])
    shed.cy.send(Server.departures.leave(shed.id))
    shed.ann.send(Server.bars.start(shed.id, 2))
    shed.ann.send(Server.bars.scrap(shed.id, 2))
    shed.ann.send(Server.bars.start(shed.id, 3))
    shed.take_turns([:quench(0), :torch(1)])
    kill()
    start_build(1, [])
    shed.take_turns([:torch(3)])
    expect shed.heats() == [0, 3, 2, 3]
  })
}
