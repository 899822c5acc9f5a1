// Four ways for two people to play a bar, for the scenes about contests.
import ../share/steel { Move }
import ./bars
import ./contest_views { ContestView }
import ./contests
import ./friends { Friends, load_draws, without_cy }
import ./order { Order }

// With `a`, each player gets 1 point and 1 nerve. With `b`, only the second scores, and with no
// nerve. With `c`, each gets 1 point, and the first has 1 nerve to the second's 2. With `z`, nobody
// scores.
pub type Way = a | b | c | z

pub table Way.moves(self) -> List<Move> {
  :a => [:torch(0), :torch(1), :quench(0), :quench(1), :quench(2), :quench(3)]
  :b => [:torch(1), :quench(1), :quench(0), :quench(3), :quench(2)]
  :c => [:torch(0), :torch(1), :quench(0), :torch(2), :quench(2), :quench(1), :quench(3)]
  :z => [:quench(0), :quench(1), :quench(2), :quench(3)]
}

pub const usual = Order { first: :straw, second: :purple }

// Has everyone on the next bar want straw on their left and purple on their right.
pub fn load_usual_orders() { load_draws(List.filled(6, usual)) }

// Ann and Bo are on the first bar of a contest of three. Ann goes first on odd bars.
pub fn in_contest() -> Friends {
  shed = without_cy()
  start_contest(shed, 1)
  shed
}

// The same, with no contest.
pub fn at_usual_bar() -> Friends {
  shed = without_cy()
  load_usual_orders()
  shed.ann.send(Server.bars.start(shed.id, 1))
  shed
}

// These leave Bo with the torch, and with just his straw at 5 to quench.
pub const until_bo_goes: List<Move> = [:torch(0), :torch(1), :quench(0), :quench(3), :torch(2)]

// These then get Ann her purple.
pub const after_bo_goes: List<Move> = [:torch(2), :torch(2), :quench(2)]

pub fn start_contest(shed: Friends, first_bar: Int, length: Int = 3) {
  load_usual_orders()
  shed.host().send(Server.contests.start(shed.id, first_bar, length))
}

pub fn start_next_bar(shed: Friends) {
  load_usual_orders()
  shed.host().send(Server.bars.start(shed.id, shed.seen_by(shed.host()).number + 1))
}

// Plays a bar in each way, and starts it first unless it's in play already.
pub fn play_ways(shed: Friends, ways: [Way]) {
  for way in ways {
    if shed.seen_by(shed.bo).status != :in_play { start_next_bar(shed) }
    shed.take_turns(way.moves())
  }
}

pub fn contest_of(shed: Friends, number: Int = 1) -> ContestView {
  shed.host().send(Server.contest_views.numbered(shed.id, number))
}

// Gives each entrant's place, name, points and nerve, as in "1 Ann 2 3 wins".
pub fn table_of(shed: Friends, number: Int = 1) -> List<Text> {
  contest_of(shed, number: number).entrants.map(it => {
    "{it.place} {it.name} {it.points} {it.nerve}{if it.is_winner { " wins" } else { "" }}"
  })
}
