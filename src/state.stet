// What the server saves, and the rules that it follows. Rows are held in memory, and each change is
// synced to a log on disk before the reply is sent.
import server/members
import server/private_rows { Private, Reader }
import server/saved_state
import server/store
import ./bar { Bar }
import ./changes
import ./consistency
import ./contest { Contest }
import ./contest_changes
import ./contest_consistency
import ./order { Order }
import ./roles { Role }
import ./workshop { Workshop }

// A form shows the message that follows each `where`.
pub type UserName = Text
  where not it.is_blank() and it.char_count() <= 100, "Enter a name of up to 100 characters."

pub type State {
  // By user id. Show these to others, and not email addresses.
  pub names: store.Table<Text, UserName> = store.Table(),
  pub workshops: store.Table<Text, Workshop, store.InMemory, WorkshopIndexes> = store.Table(),
  pub bars: Bars = store.Table(),
  pub contests: Contests = store.Table(),

  // Each is owned by the player who was dealt it. Sealed orders can be compared, which would give a
  // secret one away, so this isn't public, and no other module's code is ever handed a row of it.
  orders: store.Table<(Text, Int, Int), Private<Order>> = store.Table(),
}

// A workshop's id, and the bar's number in it, from 1.
pub type BarKey = (Text, Int)
pub type Bars = store.Table<BarKey, Bar, store.InMemory, BarIndexes>

// A workshop's id, and the contest's number in it, from 1.
pub type ContestKey = (Text, Int)
pub type Contests = store.Table<ContestKey, Contest, store.InMemory, ContestIndexes>

// A workshop's id, a bar's number and a seat.
pub type OrderKey = (Text, Int, Int)

pub fn State.new() -> State { State {} }

// Whether this bar would follow on from the workshop's last, and that one has ended.
pub fn State.is_next_bar(self, workshop_id: Str, number: Int) -> Bool {
  claim result
    == (number == @bars.count_in(:under(workshop_id)) + 1
      and @bars.row((workshop_id, number)) is none
      and (number == 1
        or @bars.row((workshop_id, number - 1))?.status is some(:finished | :scrapped)))

  if number != @bars.count_under(workshop_id) + 1 or @bars.has((workshop_id, number)) {
    return false
  }

  number == 1 or (@bars.get((workshop_id, number - 1)) is some(last) and last.status != :in_play)
}

// How many workshops this person is in.
pub fn State.workshop_count(self, person_id: Text) -> Int {
  @workshops.count_by(it => it.member, person_id)
}

// Its bars, contests and orders go with it.
pub fn State.delete_workshop(edit self, id: Text) {
  claim if consistency.is_valid(old self) { consistency.is_valid(self) }
  claim if contest_consistency.is_valid(old self) { contest_consistency.is_valid(self) }

  @workshops.remove(id)
  _ = @bars.remove_range(:under(id))
  _ = @contests.remove_range(:under(id))
  _ = @orders.remove_range(:under(id))

  // So every other workshop's orders, latest bar and contests are as they were.
  prove every key: BarKey {
    key.0 == id or @has_every_order(key) == (old self).has_every_order(key)
  }

  prove every other: Text {
    other == id or @bars.count_in(:under(other)) == (old @bars).count_in(:under(other))
  }

  prove every other: Text {
    other == id or @contests.count_in(:under(other)) == (old @contests).count_in(:under(other))
  }

  prove every key: BarKey {
    key.0 == id
      or (identical(@bars.row(key), (old @bars).row(key))
        and identical(@contests.row(key), (old @contests).row(key)))
  }

  prove every key: BarKey {
    if contest_consistency.agrees(old self, key) { contest_consistency.agrees(self, key) }
  }
}

// ## Contests

// Returns its number too. Only a workshop's latest contest can be open.
pub fn State.open_contest(self, workshop_id: Str) -> (Int, Contest)? {
  find_open(@contests, workshop_id)
}

// Call this after any change to a workshop's bars, members or votes. It counts a bar that has
// finished, clears the votes that have lapsed, and ends the open contest if that's due.
pub fn State.update_contest(edit self, workshop_id: Str) {
  claim if contest_consistency.is_only_behind_in(old self, workshop_id) {
    contest_consistency.is_valid(self)
  }

  workshop = @workshops.get(workshop_id) else panic("a workshop that has changed is there")
  catch_up(edit @contests, @bars, workshop_id, workshop.members)
}

// These two aren't handed the orders, so the proofs of secrecy needn't look inside them.

fn find_open(contests: Contests, workshop_id: Str) -> (Int, Contest)? {
  number = contests.count_under(workshop_id)
  latest = try contests.get((workshop_id, number))
  if latest.is_open() { (number, latest) } else { none }
}

fn catch_up(edit contests: Contests, bars: Bars, workshop_id: Str, members: [Text]) {
  (number, open) = find_open(contests, workshop_id) else return
  last_bar = bars.count_under(workshop_id)
  latest = bars.get((workshop_id, last_bar)) else panic("a contest starts with a bar")
  updated = open.caught_up(members, last_bar, latest.status)
  if updated != open { contests.put((workshop_id, number), updated) }
}

// ## Orders

// Claims may look at a row, since they never run.
pub spec fn State.sealed_order(self, key: OrderKey) -> Private<Order>? { @orders.row(key) }

pub spec fn State.has_every_order(self, key: BarKey) -> Bool {
  if @bars.row(key) is some(bar) {
    every seat, player_id in bar.players { @orders.row((key.0, key.1, seat))?.owner == player_id }
  }
}

pub fn State.order_owner(self, key: OrderKey) -> Text? { @orders.get(key)?.owner }

// Returns none if it's someone else's.
pub fn State.read_order(self, key: OrderKey, reader: Reader) -> Order? {
  stored = try @orders.get(key)
  stored.read(reader)
}

// Gives each seat of a new bar its order.
pub fn State.deal(edit self, key: BarKey, players: [Text], drawn: [Order]) {
  hand_out(edit @orders, key, players, drawn)
}

fn hand_out(
  edit saved: store.Table<OrderKey, Private<Order>>,
  key: BarKey,
  players: [Text],
  drawn: [Order],
) {
  claim every seat, player_id in players { saved.row((key.0, key.1, seat))?.owner == player_id }
  claim every other: OrderKey {
    (old saved).row(other) is none or identical(saved.row(other), (old saved).row(other))
  }

  for seat, player_id in players {
    saved.insert((key.0, key.1, seat), Private(player_id, drawn[seat]))
  }
}

// This is only for the proofs of secrecy.
pub fn State.swap_order(edit self, key: OrderKey, owner: Str, other: Order) {
  @orders.put(key, Private(owner, other))
}

// This rule reads the orders, so it can't be with the others in changes.stet.
fn orders_are_dealt_once(before: State, after: State) -> Bool {
  after.orders.all_changes(before.orders, ((id, number, seat), _, order) => {
    dealt = order else return not after.workshops.has(id)
    bar = after.bars.get((id, number)) else return false
    not before.bars.has((id, number)) and bar.players.get(seat) == dealt.owner
  })
}

// ## Indexes

pub data WorkshopIndexes { code: store.Index<Text>, member: store.Index<Text> }

pub WorkshopIndexes is store.Indexes<Text, Workshop> {
  fn add_keys(edit self, _id: Text, workshop: Workshop) {
    claim every code: Text {
      @code.has(code) == ((old @code).has(code) or code == workshop.code)
    }

    claim every id: Text {
      @member.has(id) == ((old @member).has(id) or workshop.members.has(id))
    }

    @code.add_unique(workshop.code)
    for member_id in workshop.members { @member.add(member_id) }
  }
}

// `player` has a workshop's id and a player's.
pub data BarIndexes { server_turn: store.Due, player: store.Index<(Text, Text)> }

pub BarIndexes is store.Indexes<BarKey, Bar> {
  fn add_keys(edit self, key: BarKey, bar: Bar) {
    for player_id in bar.players { @player.add((key.0, player_id)) }
    @server_turn.add(bar.server_turn_at())
  }
}

// `counted` has a workshop's id and a bar's number.
pub data ContestIndexes { counted: store.Index<BarKey> }

pub ContestIndexes is store.Indexes<ContestKey, Contest> {
  fn add_keys(edit self, key: ContestKey, contest: Contest) {
    for number in contest.counted { @counted.add((key.0, number)) }
  }
}

// ## The store

pub State is store.Tables

pub const database = saved_state.Database<State>.new()

// Users sign in with an email address that they've shown is theirs. Their session is in a cookie.
pub const store_options: saved_state.Options = saved_state.Options {
  members: members.Options {
    token_transport: :cookie,
    names: :confirmed_emails,
    // So that an admin who leaves can be removed by another. Any admin can then demote or disable
    // the rest, so say that in your README.
    top_role: Role.admin.rank(),
  },
}

pub State is saved_state.Stored {
  keeps_members = true
  keeps_jobs = true
  staff_role = Role.staff.rank()  // The lowest rank for an export that takes `Staff`.

  // This runs after every change, whichever mutation, job or sign-up made it. If a rule is broken,
  // nothing is saved. state.tests breaks each rule on purpose. The groups stay in this one
  // function, since that's where `stet review` looks for a rule that has changed.
  fn rules(before: State, after: State, edit tx: saved_state.Tx) {
    State { names, workshops: _, bars: _, contests: _, orders: _ } = after

    // ### Names

    only_own_name = names.all_changes(before.names, (member_id, _, _) => member_id == tx.user_id)
    tx.guard_rule(
      "only staff can set someone else's name",
      only_own_name or tx.role >= Role.staff.rank(),
    )

    // ### Workshops

    kept_hosts =
      tx.keeps_rule("whoever opens a workshop is its host", changes.opener_hosts(before, after, tx))
    proved require kept_hosts

    kept_members = tx.keeps_rule(
      "only the host changes a workshop, apart from joining, leaving and taking it over",
      changes.host_runs_workshop(before, after, tx),
    )
    proved require kept_members

    kept_succession = tx.keeps_rule(
      "the host only changes by handing over, by leaving or by an allowed takeover",
      changes.host_changes_fairly(before, after, tx),
    )
    proved require kept_succession

    kept_joins = tx.keeps_rule(
      "nobody puts another person in a workshop",
      changes.people_join_themselves(before, after, tx),
    )
    proved require kept_joins

    kept_workshops = tx.keeps_rule(
      "a workshop is only deleted when its last person leaves",
      changes.last_person_closes(before, after, tx),
    )
    proved require kept_workshops

    // ### Starting and keeping bars

    kept_starts = tx.keeps_rule(
      "only the host starts a bar, and one at a time",
      changes.host_starts_bars(before, after, tx),
    )
    proved require kept_starts

    kept_seats = tx.keeps_rule(
      "a new bar has one seat for each member",
      changes.members_are_seated(before, after),
    )
    proved require kept_seats

    kept_first_turn = tx.keeps_rule(
      "the first turn passes on with each bar",
      changes.first_turn_passes(before, after),
    )
    proved require kept_first_turn

    kept_bars =
      tx.keeps_rule("a bar is only deleted with its workshop", changes.bars_stay(before, after))
    proved require kept_bars

    kept_orders = tx.keeps_rule(
      "wanted colors are dealt to their player as a bar begins, and never change",
      orders_are_dealt_once(before, after),
    )
    proved require kept_orders

    // ### Limits

    kept_workshop_limit = tx.keeps_rule(
      "nobody joins more workshops than the limit",
      changes.workshops_are_limited(before, after, tx),
    )
    proved require kept_workshop_limit

    kept_bar_limit = tx.keeps_rule(
      "no workshop gets more bars than the limit",
      changes.bars_are_limited(before, after),
    )
    proved require kept_bar_limit

    // ### The steel

    kept_heat = tx.keeps_rule("heat never decreases", changes.heat_stays(before, after))
    proved require kept_heat

    kept_quenched = tx.keeps_rule(
      "a quenched section ignores all later heat",
      changes.quenched_stays(before, after),
    )
    proved require kept_quenched

    kept_owners = tx.keeps_rule(
      "only its owner may quench a section",
      changes.owner_quenches(before, after, tx),
    )
    proved require kept_owners

    // ### Turns, scraps and bowing out

    kept_scraps = tx.keeps_rule(
      "a rival's bar is only scrapped once someone besides the host has held the torch too long",
      changes.scraps_wait(before, after, tx),
    )
    proved require kept_scraps

    kept_bows = tx.keeps_rule(
      "nobody bows out anyone but themselves, or takes it back",
      changes.bows_are_own(before, after, tx),
    )
    proved require kept_bows

    kept_partings = tx.keeps_rule(
      "someone who has bowed out only has their live sections quenched, the left one first",
      changes.bowed_out_only_quench(before, after),
    )
    proved require kept_partings

    kept_fair = tx.keeps_rule(
      "a bar only changes by an allowed move, a player's bowing out or the host's scrapping it",
      changes.play_is_fair(before, after, tx),
    )
    proved require kept_fair

    // ### Contests

    kept_contest_starts = tx.keeps_rule(
      "only the host starts a contest, with its first bar and everyone there, and one at a time",
      contest_changes.host_starts_contests(before, after, tx),
    )
    proved require kept_contest_starts

    kept_contests = tx.keeps_rule(
      "a contest keeps its length and entrants, and never changes once it has ended",
      contest_changes.contests_stay(before, after),
    )
    proved require kept_contests

    kept_votes = tx.keeps_rule(
      "each voter casts or takes back only their own vote, and only between bars",
      contest_changes.votes_are_own(before, after, tx),
    )
    proved require kept_votes

    kept_call_offs = tx.keeps_rule(
      "a contest is only called off by all of its voters, or by a scrap that leaves it no room",
      contest_changes.call_offs_are_due(before, after),
    )
    proved require kept_call_offs

    kept_entrants = tx.keeps_rule(
      "an entrant of an open contest is only removed if they walked away from the latest bar",
      contest_changes.entrants_stay(before, after, tx),
    )
    proved require kept_entrants

    // ### How the rows agree

    // Every mutation and job leaves the rows valid by itself, without `invariants` to stop it.
    if not tx.skips_proof {
      proved require if consistency.is_valid(before) { consistency.is_valid(after) }
      proved require if consistency.is_valid(before) and contest_consistency.is_valid(before) {
        contest_consistency.is_valid(after)
      }
    }
  }

  // A new release runs this on the rows that it finds, with an empty `before`, and won't start if
  // they're invalid. After that the proof above keeps them valid, so a change needn't walk them.
  fn invariants(before: State, after: State, edit checks: saved_state.Checks) {
    is_start = before.workshops.size() == 0
    fault = if is_start { consistency.first_fault(after) } else { none }
    checks.guard_rule(fault?.rule else "the rows agree with one another", fault is none)
    lapse = if is_start { contest_consistency.first_fault(after) } else { none }
    checks.guard_rule(lapse?.rule else "the contests agree with the other rows", lapse is none)
  }
}
