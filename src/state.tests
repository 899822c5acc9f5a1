// These tests break each rule in `State.rules` on purpose. The mutations never do, so nothing else
// would notice if a rule were weakened or removed.

const anns_workshop = Workshop {
  name: "The Shed",
  code: "K7QM-2X9D",
  host_id: "ann",
  members: ["ann", "bo"],
}

const start = Moment.epoch()
const new_bar = Bar(["ann", "bo"], start)

// Ann hosts the shed, where she and Bo are on their second bar. She has torched position 0 and he
// has quenched position 1, so it's her turn again.
fn sample_state() -> State {
  var sample = State {}
  sample.workshops.insert("shed", anns_workshop)
  sample.bars.insert(("shed", 1), Bar { ..new_bar, status: :finished })
  sample.bars.insert(("shed", 2), new_bar.after(:torch(0), start).after(:quench(1), start))
  sample.orders.insert(("shed", 2, 0), Private("ann", order.possible[0]))
  sample.workshops.insert("idle", Workshop { ..anns_workshop, code: "AAAA-AAAA" })
  sample
}

// Returns whether the rules let `user_id` make this edit to the sample.
fn is_allowed(user_id: Str, role: Int = 0, make_edit: fn(edit State)) -> Bool {
  before = sample_state()
  var after = copy before, tx = saved_state.fake_tx(user_id, Moment.epoch(), role)
  make_edit(edit after)
  saved_state.run_rules(before, after, edit tx)
  tx.broken_rule is none  // It's an Error, whose text() is the rule's message, or else its name.
}

test "only staff can set someone else's name" {
  expect is_allowed("ann", current => current.names.put("ann", "Ann"))
  expect not is_allowed("bo", current => current.names.put("ann", "Ann"))
  expect is_allowed("bo", Role.staff.rank(), current => current.names.put("ann", "Ann"))
}

test "whoever opens a workshop is its host" {
  opened = Workshop { ..anns_workshop, code: "BBBB-BBBB" }
  expect is_allowed("ann", current => current.workshops.put("new", opened))
  expect not is_allowed("bo", current => current.workshops.put("new", opened))
}

test "only the host starts a bar, and one at a time" {
  expect is_allowed("ann", current => current.bars.put(("idle", 1), new_bar))
  expect not is_allowed("bo", current => current.bars.put(("idle", 1), new_bar))
  expect not is_allowed("ann", current => current.bars.put(("shed", each(0, 3, 4)), new_bar))
}

test "wanted colors never change once a bar has begun" {
  easier = Private("ann", order.possible[1])
  expect not is_allowed("ann", current => current.orders.put(("shed", 2, 0), easier))
  expect not is_allowed("ann", current => current.orders.remove(("shed", 2, 0)))
}
