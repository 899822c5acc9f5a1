// These tests break each rule in `State.rules` on purpose. The mutations never do, so nothing else
// would notice if a rule were weakened or removed.
import ../share/steel { Move, Section }
import ./apprentice

const anns_workshop = Workshop {
  name: "The Shed",
  code: "K7QM-2X9D",
  host_id: "ann",
  members: ["ann", "bo"],
}

const start = Moment.epoch()
const new_bar = Bar(["ann", "bo"], start)
const bar_in_play = new_bar.after(:torch(0), start).after(:quench(1), start)

// Ann hosts the shed, where she and Bo are on their second bar. She has torched position 0 and he
// has quenched position 1, so it's her turn again. She also has a den, with only an apprentice.
pub fn sample_state() -> State {
  var sample = State {}
  sample.workshops.insert("shed", anns_workshop)
  sample.bars.insert(("shed", 1), Bar { ..new_bar, status: :finished })
  sample.bars.insert(("shed", 2), bar_in_play)
  for number in 1..=2 {
    for seat, player_id in new_bar.players {
      sample.orders.insert(("shed", number, seat), Private(player_id, order.possible[0]))
    }
  }

  sample.workshops.insert("idle", Workshop { ..anns_workshop, code: "AAAA-AAAA" })
  in_den: List<Text> = ["ann", apprentice.ids[0]]
  sample.workshops.insert("den", Workshop { ..anns_workshop, code: "DDDD-DDDD", members: in_den })
  sample.bars.insert(("den", 1), Bar(in_den, start).scrapped(start))
  for seat, player_id in in_den {
    sample.orders.insert(("den", 1, seat), Private(player_id, order.possible[0]))
  }

  sample
}

// Gives a seat's order to someone else, or to nobody, as no other module can.
pub fn set_order_owner(edit db: State, key: OrderKey, owner: Text?) {
  db.orders.remove(key)
  if owner is some(id) { db.orders.put(key, Private(id, order.possible[0])) }
}

// Returns the first rule that `user_id` would break by making this edit to the sample, if any.
fn broken_rule(
  user_id: Str,
  role: Int = 0,
  before: State = sample_state(),
  make_edit: fn(edit State),
) -> Text? {
  var after = copy before, tx = saved_state.fake_tx(user_id, start, role)
  make_edit(edit after)
  saved_state.run_rules(before, after, edit tx)
  tx.broken_rule.map(error => "{error.text()}")
}

fn is_allowed(user_id: Str, role: Int = 0, make_edit: fn(edit State)) -> Bool {
  broken_rule(user_id, role: role, make_edit) is none
}

// The same as `broken_rule`, for replacing the bar that's in play.
fn broken_by_saving(user_id: Str, changed: Bar) -> Text? {
  broken_rule(user_id, current => current.bars.put(("shed", 2), changed))
}

// The same as `broken_rule`, for Ann's starting the first bar of her idle workshop.
fn broken_by_starting(started: Bar) -> Text? {
  broken_rule("ann", current => current.bars.put(("idle", 1), started))
}

fn with_section(position: Int, section: Section) -> Bar {
  var sections = copy bar_in_play.sections
  sections[position] = section
  Bar { ..bar_in_play, sections }
}

test "only staff can set someone else's name" {
  expect is_allowed("ann", current => current.names.put("ann", "Ann"))
  expect not is_allowed("bo", current => current.names.put("ann", "Ann"))
  expect is_allowed("bo", Role.staff.rank(), current => current.names.put("ann", "Ann"))
}

test "whoever opens a workshop is its host" {
  opened = Workshop { ..anns_workshop, code: "BBBB-BBBB", members: ["ann"] }
  expect is_allowed("ann", current => current.workshops.put("new", opened))
  expect broken_rule("bo", current => current.workshops.put("new", opened))
    == "whoever opens a workshop is its host"
}

test "only the host changes a workshop, apart from joining, leaving and taking it over" {
  (with_cy, bos) = (anns_workshop.with_member("cy"), Workshop { ..anns_workshop, host_id: "bo" })
  expect is_allowed("cy", current => current.workshops.put("shed", with_cy))
  expect is_allowed("ann", current => current.workshops.put("shed", bos))
  rule = "only the host changes a workshop, apart from joining, leaving and taking it over"
  expect broken_rule("bo", current => current.workshops.put("shed", each(with_cy, bos))) == rule
  expect broken_rule("bo", current => current.workshops.remove("idle")) == rule

  without_bo = Workshop { ..anns_workshop, members: ["ann"] }
  expect is_allowed("bo", current => current.workshops.put("shed", without_bo))
  expect not is_allowed("cy", current => current.workshops.put("shed", without_bo))
}

// The same as `broken_rule`, for replacing the shed when its latest bar has been quiet this long.
// Cy has joined since that bar was dealt, and the bar before it has been quiet for a year.
fn broken_after_quiet(user_id: Str, quiet: Duration, changed: Workshop) -> Text? {
  var before = sample_state()
  before.workshops.put("shed", with_watcher)
  before.bars.put(("shed", 1), Bar(["cy", "bo"], start).scrapped(start - 24h * 365))
  before.bars.put(("shed", 2), Bar(["ann", "bo"], start - quiet))
  broken_rule(user_id, before: before, current => current.workshops.put("shed", changed))
}

const with_watcher = anns_workshop.with_member("cy").with_member(apprentice.ids[0])

test "a takeover is by a player of the latest bar, after 7 days, and only moves the host's job" {
  rule = "only the host changes a workshop, apart from joining, leaving and taking it over"
  bos = Workshop { ..with_watcher, host_id: "bo" }
  expect broken_after_quiet("bo", each(168h, 9000h), bos) is none
  expect broken_after_quiet("bo", each(-168h, 168h - 1ms), bos) == rule
  expect broken_after_quiet(each("bo", "cy"), 168h, Workshop { ..bos, host_id: "cy" }) == rule
  expect broken_after_quiet("cy", 168h, bos) == rule

  overreach = each(
    Workshop { ..bos, name: "Bo's" },
    Workshop { ..bos, code: "BBBB-BBBB" },
    Workshop { ..bos, members: bos.members.reversed() },
    Workshop { ..bos, members: ["bo"] },
  )

  expect broken_after_quiet("bo", 168h, overreach) == rule
}

test "the host only changes by handing over, by leaving or by an allowed takeover" {
  left = with_watcher.without("ann") else panic("Bo is still there")
  expect broken_after_quiet("ann", 0s, each(left, Workshop { ..with_watcher, host_id: "cy" }))
    is none
  unfair = each(
    Workshop { ..with_watcher, host_id: apprentice.ids[0] },
    Workshop { ..with_watcher, host_id: "bo", code: "BBBB-BBBB" },
    Workshop { ..left, host_id: "cy" },
  )

  expect broken_after_quiet("ann", 0s, unfair)
    == "the host only changes by handing over, by leaving or by an allowed takeover"
}

test "nobody puts another person in a workshop" {
  newcomer: Text = each("cy", apprentice.ids[0])
  broken = broken_rule(
    "ann",
    current => current.workshops.put("shed", anns_workshop.with_member(newcomer)),
  )
  expect broken == if newcomer == "cy" { "nobody puts another person in a workshop" } else { none }
  with_bo = Workshop { ..anns_workshop, code: "BBBB-BBBB" }
  expect broken_rule("ann", current => current.workshops.put("new", with_bo))
    == "nobody puts another person in a workshop"
}

test "a workshop is only deleted when its last person leaves" {
  expect broken_rule("ann", current => current.workshops.remove("idle"))
    == "a workshop is only deleted when its last person leaves"
}

test "a bar is only deleted with its workshop" {
  expect not is_allowed("ann", current => current.bars.remove(("shed", 1)))
  expect is_allowed("ann", current => {
    current.workshops.remove("den")
    current.bars.remove(("den", 1))
    _ = current.orders.remove_range(:under("den"))
  })
}

test "only the host starts a bar, and one at a time" {
  expect is_allowed("ann", current => current.bars.put(("idle", 1), new_bar))
  expect not is_allowed("bo", current => current.bars.put(("idle", 1), new_bar))
  expect not is_allowed("ann", current => current.bars.put(("idle", 1), bar_in_play))
  expect not is_allowed("ann", current => current.bars.put(("shed", each(0, 3, 4)), new_bar))
}

test "a bar starts with the first turn of round 1, and all of that turn's time" {
  started = each(
    Bar { ..new_bar, round: 2 },
    Bar { ..new_bar, seat: 1 },
    Bar { ..new_bar, changed_at: start + 1s },
  )

  expect broken_by_starting(started) == "only the host starts a bar, and one at a time"
}

test "a new bar has one seat for each member" {
  expect broken_by_starting(Bar(["bo", "ann"], start)) is none
  players: List<Text> = each(["ann", "ann"], ["ann", "cy"], ["ann", "bo", "ann"])
  expect broken_by_starting(Bar(players, start)) == "a new bar has one seat for each member"
}

// Ann went first on the den's last bar, and Cinder second.
test "the first turn passes on with each bar" {
  (cinder, rule) = (apprentice.ids[0], "the first turn passes on with each bar")
  expect broken_by_seating([cinder, "ann"]) is none
  expect broken_by_seating(["ann", cinder]) == rule
  expect broken_by_seating([cinder, "bo"]) is none
  expect broken_by_seating(["bo", cinder]) == rule
}

// The same as `broken_rule`, for starting the den's second bar when these are its members.
fn broken_by_seating(players: [Text]) -> Text? {
  host_id =
    players.first_where(id => not apprentice.is_apprentice(id)) else panic("one is a person")
  var before = sample_state()
  before.workshops.put("den", Workshop {
    ..anns_workshop,
    code: "DDDD-DDDD",
    host_id,
    members: players,
  })

  broken_rule(host_id, before: before, current => current.bars.put(("den", 2), Bar(players, start)))
}

test "wanted colors are dealt to their player as a bar begins, and never change" {
  owner = each("ann", "bo")
  expect (owner == "bo") == is_allowed("ann", current => {
    current.bars.put(("idle", 1), new_bar)
    current.orders.put(("idle", 1, 1), Private(owner, order.possible[0]))
  })

  easier = Private("ann", order.possible[1])
  expect not is_allowed("ann", current => current.orders.put(("shed", 2, 0), easier))
  expect not is_allowed("ann", current => current.orders.remove(("shed", 2, 0)))
}

test "nobody joins more workshops than the limit, but someone who is over it can carry on" {
  count = each(99, 100, 150)
  var before = sample_state()
  for i in 0..count {
    before.workshops.put("{i}", Workshop {
      name: "Den",
      code: "{i}",
      host_id: "cy",
      members: ["cy"],
    })
  }

  joined = anns_workshop.with_member("cy")
  expect broken_rule("cy", before: before, current => current.workshops.put("shed", joined))
    == if count == 99 { none } else { "nobody joins more workshops than the limit" }
  expect broken_rule("cy", before: before, current => current.workshops.remove("0")) is none
}

test "no workshop gets more bars than the limit" {
  count = each(1999, 2000)
  var before = sample_state()
  ended = Bar(["bo", "ann"], start).scrapped(start)
  for number in 1..=count { before.bars.put(("idle", number), ended) }
  expect broken_rule(
    "ann",
    before: before,
    current => current.bars.put(("idle", count + 1), new_bar),
  ) == if count == 1999 { none } else { "no workshop gets more bars than the limit" }
}

test "heat never decreases" {
  expect broken_by_saving("ann", with_section(0, Section { heat: 2 })) == "heat never decreases"
}

test "a quenched section ignores all later heat" {
  changed = each(Section { heat: 2, is_quenched: true }, Section { heat: 1 })
  expect broken_by_saving("bo", with_section(1, changed))
    == "a quenched section ignores all later heat"
}

test "only its owner may quench a section" {
  expect broken_by_saving("ann", bar_in_play.after(:quench(2), start)) is none
  expect broken_by_saving("ann", bar_in_play.after(:quench(3), start))
    == "only its owner may quench a section"
}

// The same as `broken_rule`, for scrapping a bar whose first player has had the torch this long.
fn broken_by_scrapping(user_id: Str, players: [Text], held: Duration) -> Text? {
  var before = sample_state()
  stalled = Bar(players, start - held)
  before.bars.put(("shed", 2), stalled)
  broken_rule(
    user_id,
    before: before,
    current => current.bars.put(("shed", 2), stalled.scrapped(start)),
  )
}

test "a rival's bar is only scrapped once someone besides the host has held the torch too long" {
  rule = "a rival's bar is only scrapped once someone besides the host has held the torch too long"
  cinder = apprentice.ids[0]
  expect broken_by_scrapping("ann", ["bo", "ann"], each(90s, 9000h)) is none
  expect broken_by_scrapping("ann", ["bo", "ann"], each(-1h, 0s, 89_999ms)) == rule
  expect broken_by_scrapping("ann", ["ann", "bo"], 9000h) == rule
  expect broken_by_scrapping("ann", ["ann", cinder], 0s) is none
  expect broken_by_scrapping("ann", [cinder, "bo"], 0s) == rule
}

test "a bar only changes by an allowed move, a player's bowing out or the host's scrapping it" {
  torched = bar_in_play.after(:torch(3), start)
  expect broken_by_saving("ann", torched) is none
  expect broken_by_saving("bo", each(torched, bar_in_play.scrapped(start))) is not none
  expect broken_by_scrapping("ann", ["bo", "ann"], 90s) is none
  expect broken_by_scrapping("bo", ["bo", "ann"], 90s)
    == "a bar only changes by an allowed move, a player's bowing out or the host's scrapping it"

  twice = torched.after(:torch(3), start)
  revealed = Bar { ..bar_in_play, status: :finished }
  expect broken_by_saving("ann", each(twice, revealed, with_section(0, Section { heat: 4 })))
    is not none
  expect not is_allowed(
    "ann",
    current => current.bars.put(("shed", 1), each(new_bar, new_bar.scrapped(start))),
  )
}

// ## Bowing out

// The same as `broken_rule`, for replacing the bar that's in play when it's `was`.
fn broken_by_replacing(user_id: Str, was: Bar, is_now: Bar) -> Text? {
  var before = sample_state()
  before.bars.put(("shed", 2), was)
  broken_rule(user_id, before: before, current => current.bars.put(("shed", 2), is_now))
}

test "nobody bows out anyone but themselves, or takes it back" {
  rule = "nobody bows out anyone but themselves, or takes it back"
  without_bo = bar_in_play.with_bowed_out("bo")
  expect broken_by_saving("bo", without_bo) is none
  expect broken_by_saving("ann", each(without_bo, without_bo.with_bowed_out("ann"))) == rule
  expect broken_by_replacing(each("ann", "bo"), without_bo, bar_in_play) == rule
}

test "bowing out changes nothing else, and is only for those to whom it's offered" {
  rule = "a bar only changes by an allowed move, a player's bowing out or the host's scrapping it"
  expect broken_by_saving("bo", Bar { ..bar_in_play.with_bowed_out("bo"), seat: 1 }) == rule
  was = each(
    Bar { ..bar_in_play, status: :finished },
    bar_in_play.with_bowed_out("bo"),
    bar_in_play.after(:torch(0), start).after(:quench(3), start),
  )

  expect broken_by_replacing("bo", was, was.with_bowed_out("bo")) == rule
}

test "nobody starts a bar bowed out" {
  expect broken_by_starting(new_bar.with_bowed_out(each("ann", "bo")))
    == "only the host starts a bar, and one at a time"
}

test "someone who has bowed out only has their live sections quenched, the left one first" {
  rule = "someone who has bowed out only has their live sections quenched, the left one first"
  (was, due, other): (Bar, Move, Move) = each(
    (bar_in_play.with_bowed_out("ann"), :quench(0), :quench(2)),
    (with_section(0, Section { heat: 15 }).with_bowed_out("ann"), :quench(2), :quench(0)),
  )

  expect broken_by_replacing("ann", was, was.after(due, start)) is none
  expect broken_by_replacing("ann", was, was.after(each(other, :torch(1), :skip), start)) == rule
}

// ## Contests

// The same as `broken_rule`, for adding this contest to the idle workshop, with or without a bar.
fn broken_by_launching(started: Contest, number: Int = 1, has_bar: Bool = true) -> Text? {
  broken_rule("ann", current => {
    if has_bar { current.bars.put(("idle", 1), new_bar) }
    current.contests.put(("idle", number), started)
  })
}

test "only the host starts a contest, with its first bar and everyone there, and one at a time" {
  rule = "only the host starts a contest, with its first bar and everyone there, and one at a time"
  fair = Contest(3, ["ann", "bo"], 1)
  expect broken_by_launching(Contest { ..fair, length: each(3, 5, 7) }) is none
  expect broken_by_launching(fair, has_bar: false) == rule
  expect broken_by_launching(fair, number: 2) == rule
  unfair = each(
    Contest { ..fair, length: 4 },
    Contest { ..fair, entrants: ["ann"] },
    Contest { ..fair, counted: [1] },
    Contest { ..fair, first_bar: 0 },
  )

  expect broken_by_launching(unfair) == rule
}

test "a contest doesn't start while another is open" {
  var before = sample_state()
  before.contests.put(("den", 1), Contest(3, ["ann", apprentice.ids[0]], 1))
  expect broken_rule("ann", before: before, current => {
    current.bars.put(("den", 2), Bar([apprentice.ids[0], "ann"], start))
    current.contests.put(("den", 2), Contest(3, ["ann", apprentice.ids[0]], 2))
  })?.starts_with("only the host starts a contest") == true
}

// This began with the shed's first bar, and is on its second.
pub const open_contest = Contest {
  length: 3,
  entrants: ["ann", "bo"],
  first_bar: 1,
  last_bar: 2,
  counted: [1],
}

// The same as `broken_rule`, for replacing or removing the shed's contest, when its second bar has
// this status. Cy has joined since it began.
fn broken_by_editing(
  user_id: Str,
  was: Contest,
  is_now: Contest?,
  status: bar.Status = :scrapped,
) -> Text? {
  var before = sample_state()
  before.workshops.put("shed", with_watcher)
  before.bars.put(("shed", 2), Bar { ..bar_in_play, status })
  before.contests.put(("shed", 1), was)
  broken_rule(user_id, before: before, current => {
    current.contests.remove(("shed", 1))
    if is_now is some(edited) { current.contests.put(("shed", 1), edited) }
  })
}

test "a contest keeps its length and entrants, and never changes once it has ended" {
  rule = "a contest keeps its length and entrants, and never changes once it has ended"
  edited: Contest? = each(
    none,
    Contest { ..open_contest, length: 5 },
    Contest { ..open_contest, entrants: ["ann"] },
    Contest { ..open_contest, first_bar: 2 },
    Contest { ..open_contest, last_bar: 1 },
  )

  expect broken_by_editing("ann", open_contest, edited) == rule
  decided = Contest { ..open_contest, counted: [1, 2, 3] }
  expect broken_by_editing("ann", decided, Contest { ..decided, counted: [1, 2, 4] }) == rule
}

test "each voter casts or takes back only their own vote, and only between bars" {
  rule = "each voter casts or takes back only their own vote, and only between bars"
  with_bos = Contest { ..open_contest, votes: ["bo"] }
  expect broken_by_editing("bo", open_contest, with_bos) is none
  expect broken_by_editing("bo", with_bos, open_contest) is none
  expect broken_by_editing("bo", open_contest, with_bos, status: :in_play) == rule
  expect broken_by_editing("ann", open_contest, with_bos) == rule
  expect broken_by_editing("ann", with_bos, open_contest) == rule
  expect broken_by_editing("cy", open_contest, Contest { ..open_contest, votes: ["cy"] }) == rule
}

test "a contest is only called off by all of its voters, or by a scrap that leaves it no room" {
  rule = "a contest is only called off by all of its voters, or by a scrap that leaves it no room"
  agreed = Contest { ..open_contest, votes: ["ann", "bo"] }
  called_off = Contest { ..agreed, is_called_off: true }
  expect broken_by_editing("ann", agreed, called_off) is none
  expect broken_by_editing("ann", agreed, called_off, status: :in_play) == rule
  expect broken_by_editing("ann", open_contest, Contest { ..called_off, votes: ["ann"] }) == rule
}

test "an entrant of an open contest is only removed if they walked away from the latest bar" {
  rule = "an entrant of an open contest is only removed if they walked away from the latest bar"
  (latest, expected): (Bar, Text?) = each(
    (bar_in_play.scrapped(start), rule),
    (bar_in_play.after(:torch(0), start).scrapped(start), none),
    (bar_in_play.with_bowed_out("ann").scrapped(start), rule),
    (bar_in_play.with_bowed_out("bo").scrapped(start), none),
  )

  var before = sample_state()
  before.contests.put(("shed", 1), open_contest)
  before.bars.put(("shed", 2), latest)
  without_bo = Workshop { ..anns_workshop, members: ["ann"] }
  expect broken_rule("ann", before: before, db => db.workshops.put("shed", without_bo)) == expected
  expect broken_rule("bo", before: before, db => db.workshops.put("shed", without_bo)) is none
}

// A start has no workshops before it. No table changes here, so no other rule objects.
test "a start is refused if the rows disagree, and told which rule they break" {
  var orphans = sample_state(), tx = saved_state.fake_tx("", start, 0)
  orphans.workshops.clear()
  saved_state.run_rules(orphans, orphans, edit tx)
  expect tx.broken_rule.map(error => "{error.text()}")
    == "a player stays in the workshop while their bar is in play"
}
