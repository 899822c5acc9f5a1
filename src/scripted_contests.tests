// Starting a contest with the usual deal of scripted_bars.tests, and reading how it stands.
import ./contest_views { ContestView }
import ./contests
import ./friends { Friends, without_cy }
import ./scripted_bars { load_usual_orders }

// Ann and Bo are on the first bar of a contest of three.
pub fn in_contest() -> Friends {
  shed = without_cy()
  start_contest(shed, 1)
  shed
}

pub fn start_contest(shed: Friends, first_bar: Int, length: Int = 3) {
  load_usual_orders()
  shed.host().send(Server.contests.start(shed.id, first_bar, length))
}

pub fn contest_of(shed: Friends, number: Int = 1) -> ContestView {
  shed.host().send(Server.contest_views.numbered(shed.id, number))
}

// Gives each entrant's place, name, points and nerve, as in "1 Ann 2 3 wins".
pub fn table_of(shed: Friends, number: Int = 1) -> List<Text> {
  contest_of(shed, number: number).entrants.map(it => {
    "{it.place} {it.name} {it.points} {it.nerve}{if it.is_winner { " wins" } else { "" }}"
  })
}
