// Starting a contest, and voting to call it off.
import calls
import server/backend { After, Tx, User }
import ../share/limits { contest_lengths, most_bars }
import ./access
import ./apprentice
import ./bars { Deal }
import ./consistency
import ./contest_consistency
import ./contest { Contest }
import ./state { State }

// `first_bar` is the bar that the host means to start with it, as in `bars.start`.
export mutation start(user: User, id: Text, first_bar: Int, length: Int) -> After<Launch, ()> {
  After(Launch { deal: bars.draw_deal(user, id, first_bar), length })
}

pub data Launch { deal: Deal, length: Int }

pub Launch is backend.Change {
  fn save(self, user: User, edit db: State, edit tx: Tx) {
    // It's accepted just when its first bar would be, and the contest passes its own checks.
    claim succeeds
      == (@deal.is_allowed(old db, user.id)
        and @length is 3 | 5 | 7
        and (old db).open_contest(@deal.workshop_id) is none
        and @deal.number - 1 + @length <= most_bars)
    claim if succeeds {
      number = (old db).contests.count_in(:under(@deal.workshop_id)) + 1
      db.contests.row((@deal.workshop_id, number))?.length == @length
    }

    // `State.rules` asks these of every change, but they're too much for one search there.
    claim if succeeds and consistency.is_valid(old db) { consistency.is_valid(db) }
    claim if succeeds and consistency.is_valid(old db) and contest_consistency.is_valid(old db) {
      contest_consistency.is_valid(db)
    }

    host = access.host(db, user, @deal.workshop_id, "start a contest")
    if not contest_lengths.has(@length) { fail calls.invalid("A contest has 3, 5 or 7 bars.") }
    if db.open_contest(host.workshop_id) is not none {
      fail calls.invalid("A contest is already open. Finish it or call it off first.")
    }

    if access.bar_count(db, host) > most_bars - @length {
      fail calls.invalid(
        "This workshop hasn't room for {@length} more bars. It holds {most_bars.with_commas()}."
      )
    }

    @deal.save(user, edit db, edit tx)
    key = (host.workshop_id, access.contest_count(db, host) + 1)
    db.contests.insert(key, Contest(@length, host.workshop.members, @deal.number))
  }
}

// Casts a vote to call the open contest off, or takes it back. `last_bar` is the latest bar on the
// voter's screen. Without it, a vote that was held up on its way could outlive the start of a bar.
export mutation vote(user: User, edit db: State, id: Text, last_bar: Int, is_for: Bool) {
  spec open = (old db).open_contest(id)
  claim succeeds
    == (access.is_member(old db, user.id, id)
      and not apprentice.is_apprentice(user.id)
      and open?.1.entrants.has(user.id) == true
      and last_bar == db.bars.count_in(:under(id))
      and db.bars.row((id, last_bar))?.status is some(:finished | :scrapped))
  claim if succeeds and open is some((number, _)) {
    db.contests.row((id, number))?.votes.has(user.id) == is_for
  }

  // Whatever comes of it, the bars stay in the standings.
  claim identical(db.bars, old db.bars) and identical(db.workshops, old db.workshops)

  me = access.member(db, user, id)
  (number, saved) = access.contest_to_vote_on(db, me)
  (latest_number, latest) = access.latest_bar(db, me) else panic("a contest starts with a bar")
  if latest.status == :in_play { fail calls.invalid("You can only vote between bars.") }
  if last_bar != latest_number {
    fail calls.invalid("Another bar has been played since your screen was drawn.")
  }

  db.contests.put((id, number), saved.with_vote(me.id, is_for))
  db.update_contest(id)
}
