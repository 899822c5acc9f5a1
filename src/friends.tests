// The people that the scenes are about.
import server/scenarios { TestClient }
import ../share/steel { Move }
import ./account { joined }
import ./bar_views { BarView }
import ./bars
import ./membership
import ./workshops

// Ann hosts The Shed, and Bo joined it before Cy.
pub data Friends { id: Text, code: Text, ann: TestClient, bo: TestClient, cy: TestClient }

pub fn gather() -> Friends {
  (ann, bo, cy) = (joined("Ann"), joined("Bo"), joined("Cy"))
  id = ann.send(Server.workshops.open("The Shed"))
  code = ann.send(Server.workshops.details(id)).code
  _ = bo.send(Server.membership.join(code))
  _ = cy.send(Server.membership.join(code))
  Friends { id, code, ann, bo, cy }
}

pub fn Friends.address(self) -> Text { "/workshops/{@id}" }

// Has someone new join The Shed.
pub fn Friends.welcome(self, name: Str) -> TestClient {
  newcomer = joined(name)
  _ = newcomer.send(Server.membership.join(@code))
  newcomer
}

pub fn Friends.names(self) -> List<Text> {
  @bo.send(Server.workshops.details(@id)).toolmakers.map(toolmaker => toolmaker.name)
}

// On the first bar, Ann owns positions 0 and 3, Bo 1 and 4, and Cy 2 and 5.
pub fn at_first_bar() -> Friends {
  shed = gather()
  shed.ann.send(Server.bars.start(shed.id, 1))
  shed
}

pub fn Friends.seen_by(self, member: TestClient) -> BarView {
  member.send(Server.bar_views.latest(@id)) else panic("no bar has been started")
}

// Makes a move on the latest bar, from a screen that's up to date.
pub fn Friends.move(self, player: TestClient, move: Move) {
  shown = @seen_by(player)
  player.send(Server.bars.play(@id, shown.number, shown.history.size, move))
}

// Has each move made by whoever has the torch.
pub fn Friends.take_turns(self, moves: [Move]) {
  for move in moves {
    shown = @seen_by(@bo)
    match shown.players[shown.seat].name {
      "Ann" => @move(@ann, move)
      "Bo" => @move(@bo, move)
      else => @move(@cy, move)
    }
  }
}

pub fn Friends.heats(self) -> List<Int> { @seen_by(@bo).sections.map(it => Int(it.steel.heat)) }

// Finishes a bar of three, if nothing on it is quenched yet and it's the first seat's turn.
pub const quench_all: List<Move> = List.filled_by(6, position => Move.quench(position))
