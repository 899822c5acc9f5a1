// These tests make the rows invalid on purpose. The mutations never do, so nothing else would
// notice if a part of `is_valid` were weakened.
import server/private_rows { Private }
import ./order
import ./state { sample_state }

fn edited(make_edit: fn(edit State)) -> State {
  var sample = sample_state()
  make_edit(edit sample)
  sample
}

fn with_members(members: [Text]) -> State {
  edited(db => {
    _ = db.workshops.update("shed", workshop => { workshop.members = members })
  })
}

test "nobody is in a workshop twice" {
  expect members_differ(with_members(["ann", "bo", "cy"]), "shed")
  expect not members_differ(with_members(["ann", "bo", each("ann", "bo")]), "shed")
}

test "every seat has its player's order, on a finished bar too" {
  (number, seat) = (each(1, 2), each(0, 1))
  expect is_dealt(sample_state(), ("shed", number))
  expect not is_dealt(edited(db => db.orders.remove(("shed", number, seat))), ("shed", number))
  anothers = Private("cy", order.possible[0])
  expect not is_dealt(
    edited(db => db.orders.put(("shed", number, seat), anothers)),
    ("shed", number),
  )
}
