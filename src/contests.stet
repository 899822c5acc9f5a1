// Starting a contest.
import calls
import server/backend { After, Tx, User }
import ../share/limits { contest_lengths, most_bars }
import ./access
import ./bars { Deal }
import ./contest { Contest }
import ./state { State }

// `first_bar` is the bar that the host means to start with it, as in `bars.start`.
export mutation start(user: User, id: Text, first_bar: Int, length: Int) -> After<Launch, ()> {
  After(Launch { deal: bars.draw_deal(user, id, first_bar), length })
}

pub data Launch { deal: Deal, length: Int }

pub Launch is backend.Change {
  fn save(self, user: User, edit db: State, edit tx: Tx) {
    // It's accepted just when its first bar would be, and the contest passes its own checks.
    claim succeeds
      == (@deal.is_allowed(old db, user.id)
        and @length is 3 | 5 | 7
        and (old db).open_contest(@deal.workshop_id) is none
        and @deal.number - 1 + @length <= most_bars)
    claim if succeeds { db.open_contest(@deal.workshop_id)?.1.length == @length }

    host = access.host(db, user, @deal.workshop_id, "start a contest")
    if not contest_lengths.has(@length) { fail calls.invalid("A contest has 3, 5 or 7 bars.") }
    if db.open_contest(host.workshop_id) is not none {
      fail calls.invalid("A contest is already open. Finish it or call it off first.")
    }

    if access.bar_count(db, host) > most_bars - @length {
      fail calls.invalid(
        "This workshop hasn't room for {@length} more bars. It holds {most_bars.with_commas()}."
      )
    }

    @deal.save(user, edit db, edit tx)
    key = (host.workshop_id, access.contest_count(db, host) + 1)
    db.contests.insert(key, Contest(@length, host.workshop.members, @deal.number))
  }
}
