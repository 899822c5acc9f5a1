// Bars whose wanted colors and moves are fixed, for scenes that need a known score.
import ../share/steel { Move }
import ./bars
import ./friends { Friends, load_draws, without_cy }
import ./order { Order }

// ## The usual deal

pub const usual = Order { first: :straw, second: :purple }

// Has everyone on the next bar want straw on their left and purple on their right.
pub fn load_usual_orders() { load_draws(List.filled(6, usual)) }

// Ann and Bo are on bar 1, and Ann goes first.
pub fn at_usual_bar() -> Friends {
  shed = without_cy()
  load_usual_orders()
  shed.ann.send(Server.bars.start(shed.id, 1))
  shed
}

pub fn start_next_bar(shed: Friends) {
  load_usual_orders()
  shed.host().send(Server.bars.start(shed.id, shed.latest().number + 1))
}

// ## Scripts for two players

// How a bar ends. "Second" is whoever moves second. With just Ann and Bo, that's Bo on odd bars and
// Ann on even ones.
pub type Ending =
  | tie              // Each gets 1 point and 1 nerve.
  | second_scores    // The second gets 1 point and no nerve, and the first gets nothing.
  | second_on_nerve  // Each gets 1 point, and the second has 2 nerve to the first's 1.
  | no_score

pub table Ending.moves(self) -> List<Move> {
  :tie             => [:torch(0), :torch(1), :quench(0), :quench(1), :quench(2), :quench(3)]
  :second_scores   => [:torch(1), :quench(1), :quench(0), :quench(3), :quench(2)]
  :second_on_nerve => [:torch(0), :torch(1), :quench(0), :torch(2), :quench(2), :quench(1), :quench(3)]
  :no_score        => [:quench(0), :quench(1), :quench(2), :quench(3)]
}

// Plays a bar to each of these endings, and starts it first unless it's in play already.
pub fn play_bars(shed: Friends, endings: [Ending]) {
  for ending in endings {
    if shed.latest().status != :in_play { start_next_bar(shed) }
    shed.take_turns(ending.moves())
  }
}

// On bar 1, these leave Bo with the torch, and with just his straw at 5 to quench.
pub const until_bo_goes: List<Move> = [:torch(0), :torch(1), :quench(0), :quench(3), :torch(2)]

// Once he has bowed out, these get Ann her purple.
pub const after_bo_goes: List<Move> = [:torch(2), :torch(2), :quench(2)]
