// What the server saves, and the rules that it follows. Rows are held in memory, and each change is
// synced to a log on disk before the reply is sent.
import server/members
import server/private_rows { Private }
import server/saved_state
import server/store
import ./apprentice
import ./bar { Bar }
import ./bar_changes
import ./order { Order }
import ./roles { Role }
import ./workshop { Workshop }

// A form shows the message that follows each `where`.
pub type UserName = Text
  where not it.is_blank() and it.char_count() <= 100, "Enter a name of up to 100 characters."

pub type State {
  // By user id. Show these to others, and not email addresses.
  pub names: store.Table<Text, UserName> = store.Table(),
  pub workshops: store.Table<Text, Workshop, store.InMemory, WorkshopIndexes> = store.Table(),
  pub bars: store.Table<BarKey, Bar, store.InMemory, BarIndexes> = store.Table(),

  // By workshop id, bar number and seat. Each is owned by the player who was dealt it.
  pub orders: store.Table<(Text, Int, Int), Private<Order>> = store.Table(),
}

// A workshop's id, and the bar's number in it, from 1.
pub type BarKey = (Text, Int)

// Whether this bar would follow on from the workshop's last, and that one has ended.
pub fn State.is_next_bar(self, workshop_id: Str, number: Int) -> Bool {
  if number < 1 or @bars.has((workshop_id, number)) { return false }
  number == 1 or (@bars.get((workshop_id, number - 1)) is some(last) and last.status != :in_play)
}

pub data WorkshopIndexes { code: store.Index<Text>, member: store.Index<Text> }

pub WorkshopIndexes is store.Indexes<Text, Workshop> {
  fn add_keys(edit self, _id: Text, workshop: Workshop) {
    @code.add_unique(workshop.code)
    for member_id in workshop.members { @member.add(member_id) }
  }
}

pub data BarIndexes { apprentice_turn: store.Due }

pub BarIndexes is store.Indexes<BarKey, Bar> {
  fn add_keys(edit self, _key: BarKey, bar: Bar) {
    if bar.torch_holder() is some(id) and apprentice.is_apprentice(id) {
      @apprentice_turn.add(bar.changed_at + apprentice.thinking_time)
    }
  }
}

pub State is store.Tables

pub const database = saved_state.Database<State>.new()

// Users sign in with an email address that they've shown is theirs. Their session is in a cookie.
pub const store_options: saved_state.Options = saved_state.Options {
  members: members.Options {
    token_transport: :cookie,
    names: :confirmed_emails,
    // So that an admin who leaves can be removed by another. Any admin can then demote or disable
    // the rest, so say that in your README.
    top_role: Role.admin.rank(),
  },
}

pub State is saved_state.Stored {
  keeps_members = true
  keeps_jobs = true
  staff_role = Role.staff.rank()  // The lowest rank for an export that takes `Staff`.

  // This runs after every change, whichever mutation, job or sign-up made it. If a rule is broken,
  // nothing is saved. state.tests breaks each rule on purpose.
  fn rules(before: State, after: State, edit tx: saved_state.Tx) {
    State { names, workshops, bars, orders } = after

    only_own_name = names.all_changes(before.names, (member_id, _, _) => member_id == tx.user_id)
    tx.guard_rule(
      "only staff can set someone else's name",
      only_own_name or tx.role >= Role.staff.rank(),
    )

    opened_by_host = workshops.all_changes(before.workshops, (_, old_workshop, workshop) => {
      old_workshop is not none or workshop?.host_id == tx.user_id
    })

    kept_hosts = tx.keeps_rule("whoever opens a workshop is its host", opened_by_host)
    proved require kept_hosts

    host_decides = workshops.all_changes(before.workshops, (_, old_workshop, workshop) => {
      was = old_workshop else return true
      was.host_id == tx.user_id
        or workshop == was.without(tx.user_id)
        or (not was.is_full() and workshop == was.with_member(tx.user_id))
    })

    kept_members = tx.keeps_rule(
      "only the host changes a workshop, apart from joining and leaving it",
      host_decides,
    )
    proved require kept_members

    bars_stay =
      bars.all_changes(before.bars, ((id, _), _, bar) => bar is not none or not workshops.has(id))
    kept_bars = tx.keeps_rule("a bar is only deleted with its workshop", bars_stay)
    proved require kept_bars

    started_by_host = bars.all_changes(before.bars, ((id, number), old_bar, _) => {
      old_bar is not none
        or (before.workshops.get(id)?.host_id == tx.user_id and before.is_next_bar(id, number))
    })

    kept_starts = tx.keeps_rule("only the host starts a bar, and one at a time", started_by_host)
    proved require kept_starts

    never_cools = each_edit(before, after, (_, was, is_now) => bar_changes.keeps_heat(was, is_now))
    kept_heat = tx.keeps_rule("heat never decreases", never_cools)
    proved require kept_heat

    stays_quenched =
      each_edit(before, after, (_, was, is_now) => bar_changes.keeps_quenched(was, is_now))
    kept_quenched = tx.keeps_rule("a quenched section ignores all later heat", stays_quenched)
    proved require kept_quenched

    owner_quenches = each_edit(before, after, (_, was, is_now) => {
      bar_changes.is_quenched_only_by_owner(was, is_now, tx.user_id)
    })

    kept_owners = tx.keeps_rule("only its owner may quench a section", owner_quenches)
    proved require kept_owners

    is_fair = each_edit(before, after, (id, was, is_now) => {
      workshop = before.workshops.get(id) else return false
      (workshop.members.has(tx.user_id)
          and bar_changes.is_fair_play(was, is_now, tx.user_id, tx.now))
        or (workshop.host_id == tx.user_id and bar_changes.is_scrapping(was, is_now, tx.now))
    })

    kept_fair =
      tx.keeps_rule("a bar only changes by an allowed move, or the host's scrapping it", is_fair)
    proved require kept_fair

    dealt_once = orders.all_changes(before.orders, ((id, number, _), _, order) => {
      not before.bars.has((id, number)) or (order is none and not workshops.has(id))
    })

    kept_orders = tx.keeps_rule("wanted colors never change once a bar has begun", dealt_once)
    proved require kept_orders
  }
}

// Whether `is_allowed` is true of each bar that was edited. It's given the workshop's id, and the
// bar before and after.
fn each_edit(before: State, after: State, is_allowed: fn(Str, Bar, Bar) -> Bool) -> Bool {
  after.bars.all_changes(before.bars, ((id, _), old_bar, new_bar) => match (old_bar, new_bar) {
    (some(was), some(is_now)) => is_allowed(id, was, is_now)
    else => true
  })
}
