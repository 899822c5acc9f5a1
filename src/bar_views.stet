// A bar as one member sees it. Wanted colors only come from `access.orders`.
import time
import server/backend { Now, User }
import ../share/colors { Color }
import ../share/limits { patience }
import ../share/steel { Section }
import ./access { Member }
import ./bar { Bar }
import ./labels
import ./order { Order }
import ./state { BarKey, State }

pub type Status = bar.Status
pub type Turn = bar.Turn

// `points` and `nerve` are none until the bar is finished.
pub data Player {
  name: Text,
  is_you: Bool,
  is_working: Bool,
  has_bowed_out: Bool,
  points: Int?,
  nerve: Int?,
}

// `seat` is its owner's place in `players`. `wanted` is none while it's someone else's secret.
pub data SectionView { steel: Section, seat: Size, wanted: Color? }

// `seat` has the torch while the bar is in play, and can be skipped once `time_to_think` is up.
// `time_to_scrap` is how long the viewer has to wait to scrap it, or none if waiting wouldn't help.
// `contest` is the number of the contest in which it counted, once it's finished.
pub data BarView {
  workshop_id: Text,
  number: Int,
  status: Status,
  round: Int,
  seat: Size,
  time_to_think: time.Milliseconds,
  time_to_scrap: time.Milliseconds?,
  players: List<Player>,
  sections: List<SectionView>,
  history: List<Turn>,
  contest: Int?,
}

// Returns the bar that's in play, or else the last that was, or none before the first.
export query latest(user: User, db: State, now: Now, id: Text) -> BarView? {
  claim succeeds == access.is_member(db, user.id, id)
  claim if succeeds {
    count = db.bars.count_in(:under(id))
    if result is some(shown) {
      shows(shown, db, user.id, (id, count), now)
    } else {
      db.bars.row((id, count)) is none
    }
  }

  me = access.member(db, user, id)
  (number, saved) = try access.latest_bar(db, me)
  view_of(db, me, number, saved, now)
}

export query numbered(user: User, db: State, now: Now, id: Text, number: Int) -> BarView {
  claim succeeds == (access.is_member(db, user.id, id) and db.bars.row((id, number)) is not none)
  claim if succeeds { shows(result, db, user.id, (id, number), now) }

  me = access.member(db, user, id)
  view_of(db, me, number, access.bar(db, me, number), now)
}

// Whether this is the saved bar, with just the orders that the viewer may see.
spec fn shows(shown: BarView, db: State, viewer_id: Str, key: BarKey, now: Moment) -> Bool {
  saved = db.bars.row(key) else return false
  (shown.workshop_id, shown.number) == key
    and (shown.status, shown.round, shown.seat) == (saved.status, saved.round, saved.seat)
    and shown.history == saved.history
    and (shown.time_to_think == 0s) == (now - saved.changed_at >= patience)
    and (shown.time_to_scrap == 0s)
      == (access.hosts(db, viewer_id, key.0) and saved.may_be_scrapped(viewer_id, now))
    and shown.sections.size == saved.sections.size
    and shown.players.size == saved.players.size
    and (every position, section in shown.sections {
      order = access.visible_order(db, viewer_id, key, section.seat)
      section.steel == saved.sections[position]
        and section.seat == saved.seat_owning(position)
        and section.wanted == order.map(it => saved.wanted_at(position, it))
    })
    and (every seat, player in shown.players {
      order = access.visible_order(db, viewer_id, key, seat)
      player.name == labels.in_workshop(db, key.0).of(saved.players[seat])
        and player.is_you == (saved.players[seat] == viewer_id)
        and player.is_working == saved.is_working(seat)
        and player.has_bowed_out == saved.bowed_out.has(saved.players[seat])
        and player.points == saved.points(seat, order)
        and player.nerve == saved.nerve(seat, order)
    })
}

fn view_of(db: State, me: Member, number: Int, saved: Bar, now: Moment) -> BarView {
  orders = access.orders(db, me, number)
  names = labels.in_workshop(db, me.workshop_id)
  BarView {
    workshop_id: me.workshop_id,
    number,
    status: saved.status,
    round: saved.round,
    seat: saved.seat,
    time_to_think: saved.time_to_think(now),
    time_to_scrap: if me.is_host() { saved.time_to_scrap(me.id, now) } else { none },
    players: players_of(saved, saved.players.map(id => names.of(id)), me, orders),
    sections: sections_of(saved, orders),
    history: saved.history,
    contest: access.contest_counting(db, me, number),
  }
}

fn players_of(saved: Bar, names: [Text], me: Member, orders: [Order?]) -> List<Player> {
  List.filled_by(names.size, seat => Player {
    name: names[seat],
    is_you: saved.players[seat] == me.id,
    is_working: saved.is_working(seat),
    has_bowed_out: saved.bowed_out.has(saved.players[seat]),
    points: saved.points(seat, orders[seat]),
    nerve: saved.nerve(seat, orders[seat]),
  })
}

fn sections_of(saved: Bar, orders: [Order?]) -> List<SectionView> {
  List.filled_by(saved.sections.size, position => {
    seat = saved.seat_owning(position)
    wanted = orders[seat].map(it => if position == seat { it.first } else { it.second })
    SectionView { steel: saved.sections[position], seat, wanted }
  })
}
